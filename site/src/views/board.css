.board { display: grid; grid-template-columns: repeat(4, minmax(0, 1fr)); gap: 0.9rem }
.column {
  display: flex; flex-direction: column; padding: 0.6rem; border-radius: 12px;
  background: var(--well);
}
h2 { display: flex; gap: 0.5rem; padding: 0.3rem 0.4rem 0.7rem; font: 600 0.9rem var(--font-sans) }
.count { color: var(--muted-foreground); font-weight: 400 }

.cards { flex: 1; min-height: 2.5rem }
.column:has(.hint) .cards { order: 1 }
.hint { padding: 0 0.4rem; color: var(--muted-foreground); font-size: 0.85rem }

/* A row of extra/sortable is the card's paper, and its handle goes in the corner. */
.cards > :global(li) {
  position: relative; padding: 0; border-radius: 8px; background: var(--sheet);
}
.cards > :global(li) > :global(button) {
  position: absolute; z-index: 1; top: 0.55rem; inset-inline-end: 0.15rem;
}

.request-card {
  flex: 1; display: grid; grid-template-columns: minmax(0, 1fr); gap: 0.5rem; min-width: 0;
  padding: 0.8rem 0.85rem 0.5rem; overflow-wrap: anywhere;
}
h3 { padding-inline-end: 1.1rem; font: 600 1.06rem / 1.25 var(--font-heading); text-wrap: wrap }
h3 a { color: inherit; text-decoration: none }
h3 a::after { content: ""; position: absolute; inset: 0 }
.request-card:hover h3 { color: var(--primary-text) }
footer button { position: relative }
.request-card > :global(*) { margin-block: 0 }
.request-card > :is(.details, .ends) {
  margin-top: -0.3rem; color: var(--muted-foreground); font-size: 0.78rem;
}
.request-card > .ends { display: flex; justify-content: space-between; font-size: 0.7rem }
.reopened { display: flex; gap: 0.4rem; color: var(--sent-back-text); font-size: 0.8rem }
.reopened :global(svg) { flex: none; margin-top: 0.2em }
footer {
  display: flex; align-items: center; justify-content: space-between; gap: 0.5rem;
  min-height: 1.9rem;
}
.verdict { color: var(--primary-text); font-size: 0.83rem; font-weight: 600 }
.verdict.has-gaps { color: var(--missing-text) }

@media (max-width: 62rem) { .board { grid-template-columns: repeat(2, minmax(0, 1fr)) } }
@media (max-width: 36rem) { .board { grid-template-columns: minmax(0, 1fr) } }
