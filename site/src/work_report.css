.facts { display: block; margin: 0 }
.facts dt { color: var(--muted-foreground); font-size: 0.875rem; font-weight: 400 }
.facts dd { margin: 0.125rem 0 0; font-weight: 600 }
.facts dd + dt { margin-top: 1rem }
