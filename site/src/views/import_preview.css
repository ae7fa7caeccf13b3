.totals { display: flex; flex-wrap: wrap; justify-content: space-between; align-items: center; gap: 1rem }
dl { display: flex; flex-wrap: wrap; gap: 0.5rem 2rem; margin: 0 }
dt { color: var(--muted-foreground); font-size: 0.85rem }
dd { margin: 0; font: 600 1.7rem var(--font-heading) }
h2 { font: 600 1.2rem var(--font-heading) }
