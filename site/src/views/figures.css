.summary { display: flex; flex-wrap: wrap; align-items: end; gap: 1rem 3rem }
dl { display: flex; gap: 2.25rem; margin: 0 }
dt, .progress p { color: var(--muted-foreground); font-size: 0.85rem }
dd { margin: 0; font: 600 2rem / 1.1 var(--font-heading); font-variant-numeric: lining-nums }
.missing dd { color: var(--missing-text) }
.progress { flex: 1 1 18rem; display: grid; gap: 0.4rem; padding-bottom: 0.3rem }
.progress p { margin: 0 }
.progress b { color: var(--foreground) }
.bar { display: flex; gap: 2px; height: 0.8rem; min-width: 7rem }
.bar span { min-width: 3px }
