.practice { width: 100%; max-width: 36rem; margin-inline: auto }

.trail-and-run { display: flex; flex-wrap: wrap; align-items: end; justify-content: space-between; gap: 0.5rem 1rem }

.trail { margin: 0; padding: 0; color: var(--muted-foreground); list-style: none }
.trail li { display: flex; align-items: center; gap: 0.375rem; margin-block: 0 }
.trail h1 { margin: 0; color: var(--foreground); font-size: 1.5rem }

.run { display: grid; margin: 0; color: var(--muted-foreground); font-size: 0.875rem }
.stars { display: flex; gap: 0.125rem; color: var(--input) }
.stars :global(svg) { width: 1.625rem; height: 1.625rem }
.earned :global(svg) { fill: gold; color: var(--warning-mark) }

.goal { display: flex; flex-wrap: wrap; align-items: center; gap: 0.25rem 0.75rem; font-weight: 600 }
.goal progress { flex: 1 1 6rem; width: auto }
.goal small { font-weight: 400 }

.sheet {
  display: grid;
  place-items: center;
  min-height: 11rem;
  padding: 1rem;
  border: 1px solid var(--border);
  border-radius: 1rem;
  background: var(--squared-paper);
  font-size: clamp(2.5rem, 10vw, 3.25rem);
}
