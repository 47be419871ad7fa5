.frame { container-type: inline-size; overflow: hidden; border: 1px solid var(--border); border-radius: 1rem }

.paper { width: 100cqw; background: var(--squared-paper) }

/* --across and --down are its size in ems. It's as large as fits both its frame and what's left of the window, though one that's too tall to be read that way runs on below. */
.diagram {
  position: relative;
  width: calc(var(--across) * 1em);
  margin-inline: auto;
  font-size: min(100cqw / var(--across), max(0.8rem, (100dvh - var(--above-diagram, 19rem)) / var(--down)));
}
.diagram > svg { display: block; width: 100%; height: auto }

path { fill: none; stroke: var(--input); stroke-width: 1.5 }
path.detour { stroke: var(--warning-mark); stroke-width: 4 }

.place { position: absolute; display: grid; grid-template: 100% / 100% }

/* Lengths inside a node are in ems, so that they scale with the diagram. */
.place :global(.node) {
  display: grid;
  grid-template-columns: 100%;
  align-content: center;
  gap: 0.25em;
  padding-inline: 0.625em;
  border: 0.08em solid var(--input);
  border-radius: 0.75em;
  background: var(--card);
  line-height: 1.15;
  text-align: center;
  overflow-wrap: anywhere;
}
.place :global(.node strong) { font-size: 0.9375em }
.place :global(.node small) { color: var(--muted-foreground); font-size: 0.75em }
.place :global(.node[data-tone=success]) { border-color: var(--success-mark); background: var(--success-soft) }
.place :global(.node[data-tone=warning]) { border-color: var(--warning-mark); background: var(--warning-soft) }
.place :global(.node[data-tone=danger]) { border-color: var(--destructive); background: var(--destructive-soft) }
