.field { display: grid; gap: 0.35rem; align-content: start }
.heading { display: flex; justify-content: space-between; align-items: baseline }
.heading button { font-size: 0.85rem }
small { color: var(--muted-foreground) }
small b { color: var(--primary-text); font-weight: 600 }
small:empty { display: none }
