.thumbnail { display: grid; gap: 2px }
.strip { display: flex }
.thumbnail .strip { height: 8px }

/* The seam is a shadow and not a gap, so that months line up from one row to the next. */
.strip > * + * { box-shadow: inset 1px 0 var(--sheet) }

.legend {
  display: flex; flex-wrap: wrap; gap: 0.3rem 1.1rem; padding: 0; list-style: none;
  color: var(--muted-foreground); font-size: 0.8rem;
}
.legend li { display: flex; align-items: center; gap: 0.4rem; margin: 0 }
.legend span { flex: none; width: 1.3rem; height: 0.7rem }
