.next-up {
  display: flex;
  flex-wrap: wrap;
  align-items: center;
  justify-content: space-between;
  gap: 1rem;
  padding: 1.5rem;
  border-radius: 1rem;
  background: var(--primary);
  color: var(--primary-foreground);
}
.next-up :is(p, h3) { margin: 0; color: inherit }
.next-up h3 { font-size: 1.75rem }
.next-up button { min-height: 3rem; padding-inline: 1.5rem; background: var(--card); color: var(--foreground); font-size: 1.125rem }

.skill-tiles { display: grid; gap: 0.75rem; grid-template-columns: repeat(auto-fill, minmax(min(12rem, 45%), 1fr)) }

.skill-tile {
  display: grid;
  grid-template: auto 1fr auto / 1fr;
  justify-items: center;
  gap: 0.5rem;
  padding: 0.5rem 0.5rem 1rem;
  border: 1px solid var(--border);
  border-radius: 1rem;
  background: var(--card);
  text-align: center;
  overflow-wrap: anywhere;
}
.skill-tile:hover:enabled { border-color: var(--primary) }

.example {
  display: grid;
  place-items: center;
  width: 100%;
  min-height: 5rem;
  border-radius: 0.625rem;
  background: var(--squared-paper);
  color: var(--primary-text);
  font-size: 1.375rem;
}
