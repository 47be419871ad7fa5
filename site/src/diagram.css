.frame { container-type: inline-size; overflow: hidden; border: 1px solid var(--border); border-radius: 1rem }

.more { display: flex; align-items: center; gap: 0.375rem; margin: 0 0 0.5rem; font-size: 0.875rem; font-weight: 600 }

/* The zoom buttons have a strip of their own, unless there's room for them in the corner. They take 7rem of its width, and a frame of 36rem leaves 13rem on each side of a lone skill. */
.paper { --strip: 3.5rem; width: 100cqw; padding-bottom: var(--strip); background: var(--squared-paper) }
@container (width >= 36rem) { .paper.free-corner { --strip: 0rem } }

.scroller { overflow: auto hidden; outline-offset: -2px }
.scroller.zoomed { touch-action: none } /* A finger then pans the zoomed picture. */

/* --across and --down are its size in ems. It's as large as fits both its frame and what's left of the window, counting it as at least 45 across so that a narrow one isn't huge. It stops at four fifths of its full size, and then scrolls sideways or runs on below.

   The window's height that it can't use was measured at 1280 by 800, where diagram.tests checks the fit. On a teacher's page for a pupil, the site's bar, the class's heading, its tabs and the row with her name take 294 pixels, and 19rem leaves 10 to spare. A screen with less above the diagram can set --above-diagram. */
.diagram {
  --unusable-height: var(--above-diagram, 19rem);
  --fits-across: calc(100cqw / max(45, var(--across)));
  --fits-down: calc((100dvh - var(--unusable-height) - var(--strip)) / var(--down));
  position: relative;
  width: calc(var(--across) * 1em);
  margin-inline: auto;
  font-size: max(0.8rem, min(var(--fits-across), var(--fits-down)));
}

/* Paper can't be scrolled. */
@media print {
  .more { display: none }
  .diagram { font-size: min(var(--fits-across), max(0.8rem, var(--fits-down))) }
}

.diagram > svg { display: block; width: 100%; height: auto }

path { fill: none; stroke: var(--input); stroke-width: 1.5 }
path.detour { stroke: var(--warning-mark); stroke-width: 4 }

.place { position: absolute; display: grid; grid-template: 100% / 100% }

/* Lengths inside a node are in ems, so that they scale with the diagram. */
.place :global(.node) {
  display: grid;
  grid-template-columns: 100%;
  align-content: center;
  gap: 0.25em;
  padding-inline: 0.625em;
  border: 0.08em solid var(--input);
  border-radius: 0.75em;
  background: var(--card);
  line-height: 1.15;
  text-align: center;
  overflow-wrap: anywhere;
}
.place :global(.node strong) { font-size: 0.9375em }
.place :global(.node small) { color: var(--muted-foreground); font-size: 0.75em }
.place :global(.node[data-tone=success]) { border-color: var(--success-mark); background: var(--success-soft) }
.place :global(.node[data-tone=warning]) { border-color: var(--warning-mark); background: var(--warning-soft) }
.place :global(.node[data-tone=danger]) { border-color: var(--destructive); background: var(--destructive-soft) }
