.verdict { display: grid; gap: 0.5rem; padding: 1rem 1.25rem; border-radius: 1rem; background: var(--warning-soft) }
.verdict > * { margin: 0 }
.verdict h2 { display: flex; align-items: center; gap: 0.5rem; font-size: 1.25rem; overflow-wrap: anywhere }
.verdict.right { background: var(--success-soft) }
.verdict.right h2 { color: var(--success); font-size: 1.5rem }

.news {
  display: flex;
  align-items: center;
  gap: 0.75rem;
  padding: 1rem 1.25rem;
  border: 2px solid var(--primary);
  border-radius: 1rem;
  font-weight: 600;
}

:is(.news, .verdict) :global(svg) { flex: none; width: 1.75rem; height: 1.75rem }
