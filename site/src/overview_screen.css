/* The site's bar, the class's heading and its tabs take 242 pixels, and this leaves 10 to spare. diagram.css fits the diagram into the rest of the window. */
figure { --above-diagram: 15.75rem }

.focus { color: var(--warning-mark) }

.names { display: flex; flex-wrap: wrap; justify-content: center; gap: 0.25em }
.names span {
  overflow: hidden;
  max-width: 48%;
  padding-inline: 0.6em;
  border-radius: 1em;
  background: var(--card);
  box-shadow: inset 0 0 0 0.08em var(--warning-mark);
  font-size: 0.75em;
  font-weight: 600;
  line-height: 1.65;
  text-overflow: ellipsis;
  white-space: nowrap;
}
.names .stuck { background: var(--destructive); box-shadow: none; color: var(--background) }

aside small { white-space: normal }
