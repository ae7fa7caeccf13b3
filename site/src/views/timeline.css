.thumbnail { display: grid; gap: 2px }
.strip { display: flex }
.thumbnail .strip { height: 8px }

/* The seam is a shadow and not a gap, so that months line up from one row to the next. */
.strip > :global(* + *) { box-shadow: inset 1px 0 var(--sheet) }

.timeline {
  display: grid; grid-template-columns: fit-content(12rem) minmax(0, 1fr) max-content;
  gap: 0.4rem 1rem;
}
.line { display: grid; grid-column: 1 / -1; grid-template-columns: subgrid; align-items: center }
.name { font-size: 0.9rem; font-weight: 500; overflow-wrap: anywhere }
.owed { color: var(--muted-foreground); font-size: 0.83rem; text-align: end }
.owed.has-gaps { color: var(--missing-text); font-weight: 600 }

/* On a phone, each company's name and count go above its months. */
@media (max-width: 48rem) {
  .timeline { grid-template-columns: minmax(0, 1fr) max-content }
  .line > :global(div) { grid-column: 1 / -1; order: 1; margin-block: 0.15rem 0.3rem }
}

.legend {
  display: flex; flex-wrap: wrap; gap: 0.3rem 1.1rem; padding: 0; list-style: none;
  color: var(--muted-foreground); font-size: 0.8rem;
}
.legend li { display: flex; align-items: center; gap: 0.4rem; margin: 0 }
.legend span { flex: none; width: 1.3rem; height: 0.7rem }
