@import "stet/look";

/* The build works out the page's colors from this one. `stet doc PAGE-PARTS.look` has the other settings, and the classes. */
@palette { color: #2f6f4f; gray: warm }

:root {
  --radius: 0.75rem;
  --font-size: 1rem;
  --paper-line: color-mix(in srgb, var(--primary) 9%, transparent);
  --squared-paper:
    linear-gradient(var(--paper-line) 1px, transparent 0) center / 1.25rem 1.25rem,
    linear-gradient(90deg, var(--paper-line) 1px, transparent 0) center / 1.25rem 1.25rem,
    color-mix(in srgb, var(--primary) 3%, var(--card));
}

.tiles { display: grid; gap: 1rem; grid-template-columns: repeat(auto-fill, minmax(min(20rem, 100%), 1fr)) }
.with-aside { display: grid; gap: 1.5rem; align-items: start; grid-template-columns: minmax(0, 1fr) }
@media (width >= 60rem) { .with-aside { grid-template-columns: minmax(0, 1fr) 21rem } }
.with-aside figure { margin: 0 }
.with-aside figcaption { margin-top: 0.5rem; color: var(--muted-foreground); font-size: 0.875rem }
.short-form { max-width: 28rem }
.card input[type=number] { max-width: 6rem }
.pair { display: grid; grid-template-columns: 1fr 1fr; gap: 1rem; width: 100% }
.back { display: inline-flex; align-items: center; font-size: 0.875rem; text-decoration: none }
.large { width: 100%; min-height: 3rem; font-size: 1.125rem }
td.wraps { white-space: normal }

.class-card { background: var(--squared-paper); color: inherit; text-decoration: none }
.class-card:hover { border-color: var(--primary) }
.class-card h2 { color: var(--primary-text); font-size: 1.5rem; overflow-wrap: anywhere }
/* The tabs close up on a phone, and wrap if they still don't fit. */
@media (width < 30rem) { .class-tabs { flex-wrap: wrap; justify-content: space-between; gap: 0 0.5rem } }
.class-code { display: grid }
.class-code strong { font: 600 1.25rem ui-monospace, monospace; user-select: all }

.skill-buttons { display: inline-flex }
.skill-buttons button { margin-inline: 0 }
.star[aria-pressed=true] svg { fill: gold }
.skill-editor { width: 34rem }
.samples {
  display: grid;
  grid-template-columns: repeat(3, 1fr);
  place-items: center;
  gap: 0.5rem;
  min-height: 5rem;
  margin: 0;
  padding: 0.5rem;
  border-radius: var(--radius);
  background: var(--muted);
  font-size: 1.125rem;
  list-style: none;
}

a.assignment-link { color: var(--primary-text); text-decoration: underline }
.put-away[open] { border-bottom: 0 } /* Its table's last row has a line already. */
.assignment-editor { width: 34rem }
.assignment-editor .multi-select { max-height: 11rem; overflow-y: auto }

.sign-in { width: 100%; max-width: 24rem; margin-inline: auto }
.sign-in button { width: 100%; min-height: 2.5rem }
.signed-out { visibility: hidden }
.sign-in-again { width: 26rem; border: 0; background: none; box-shadow: none }
.sign-in-again[open] { display: grid; gap: 1rem }
.sign-in-again > .row { order: -1 }
.sign-in-again::backdrop { background: var(--background) }
