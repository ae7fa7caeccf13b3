.thumbnail { display: grid; gap: 2px }
.strip { display: flex }
.thumbnail .strip { height: 8px }

/* The seam is a shadow and not a gap, so that months line up from one row to the next. */
.strip > :global(* + *) { box-shadow: inset 1px 0 var(--sheet) }

.scroller { overflow-x: auto }
.timeline { display: grid; grid-template-columns: fit-content(12rem) minmax(30rem, 1fr) max-content; gap: 0.4rem 1rem; padding-bottom: 4px }
.line { display: grid; grid-column: 1 / -1; grid-template-columns: subgrid; align-items: center }
.name { font-size: 0.9rem; font-weight: 500; overflow-wrap: anywhere }
.owed { color: var(--muted-foreground); font-size: 0.83rem; text-align: end }
.owed.has-gaps { color: var(--missing-text); font-weight: 600 }

.legend {
  display: flex; flex-wrap: wrap; gap: 0.3rem 1.1rem; margin: 0; padding: 0; list-style: none;
  color: var(--muted-foreground); font-size: 0.8rem;
}
.legend li { display: flex; align-items: center; gap: 0.4rem; margin: 0 }
.legend span { flex: none; width: 1.3rem; height: 0.7rem }
