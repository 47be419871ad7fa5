/* Its height is fixed, with room for two lines. Any more rise over the foot of the problem's sheet. */
.messages { position: relative; display: grid; align-content: end; gap: 0.25rem; height: 2.5rem; margin-block: -0.75rem }
.messages > :global(div) { display: grid; gap: 0.25rem }
.message {
  display: flex;
  align-items: center;
  justify-content: space-between;
  gap: 0.5rem;
  margin: 0;
  padding: 0.125rem 0.5rem;
  border-radius: 0.5rem;
  background: var(--muted);
  font-size: 0.875rem;
  line-height: 1.25;
}
.message span { overflow-wrap: anywhere }
.message.is-error { background: var(--destructive-soft); color: var(--destructive) }
.message :global(button) { min-height: 2rem; margin: 0; padding-inline: 0.25rem; background: none; font: inherit; text-decoration: underline }

form { gap: 0.75rem }
input { width: 100%; height: 3.5rem; font-size: 1.75rem; font-weight: 600; text-align: center }
input::placeholder { font-size: 1.25rem; font-weight: 400 }

.keypad { display: grid; grid-template-columns: repeat(5, 1fr); gap: 0.5rem }
.keypad button { height: 3rem; font-size: 1.25rem; touch-action: manipulation }
.keypad .space { grid-column: span 2; font-size: 1rem }

/* A short window, such as a phone that's held sideways, has no room to spare. The site's bar scrolls away and the keys are shorter, so that a message still shows when she has scrolled down to Check. */
@media (height < 30rem) {
  :global(.shell:has(#answer) > header) { position: static }
  :global(.shell:has(#answer) > main) { padding-bottom: 0.5rem }
  form { gap: 0.5rem }
  input, .keypad button { height: 2.5rem; min-height: 0 }
}
