.welcome {
  display: grid;
  grid-template-columns: repeat(auto-fit, minmax(min(22rem, 100%), 1fr));
  place-content: center;
  align-items: center;
  gap: 2rem 3rem;
  max-width: 60rem;
  min-height: 100dvh;
  margin-inline: auto;
  padding: 1.5rem;
}
h1 { color: var(--primary-text); font-size: 2.25rem }
p { font-size: 1.125rem }

.stair { display: flex; align-items: center; gap: 0.5rem; margin-top: 0.75rem; color: var(--primary-text); font-size: 1.5rem }
.stair:nth-child(2) { margin-inline-start: 2.5rem }
.stair:nth-child(3) { margin-inline-start: 7rem }
.stair > div {
  display: grid;
  place-items: center;
  width: 13rem;
  height: 5.25rem;
  border: 1px solid var(--border);
  border-radius: 1rem;
  background: var(--squared-paper);
}
