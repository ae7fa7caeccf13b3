.board { display: grid; grid-template-columns: repeat(4, minmax(0, 1fr)); gap: 0.9rem }
.column { display: flex; flex-direction: column; padding: 0.6rem; border-radius: 12px; background: var(--well) }
h2 { display: flex; gap: 0.5rem; padding: 0.3rem 0.4rem 0.7rem; font: 600 0.9rem var(--font-sans) }
.count { color: var(--muted-foreground); font-weight: 400 }

.request-card {
  position: relative; display: grid; grid-template-columns: minmax(0, 1fr); gap: 0.55rem;
  padding: 0.8rem 0.85rem 0.6rem; border-radius: 8px; background: var(--sheet);
  box-shadow: 0 1px 2px #0002; overflow-wrap: anywhere;
}
h3 { font: 600 1.08rem / 1.25 var(--font-heading) }
.details { margin-top: -0.3rem; color: var(--muted-foreground); font-size: 0.78rem }
.reopened { display: flex; gap: 0.4rem; color: var(--sent-back-text); font-size: 0.8rem }
.reopened :global(svg) { flex: none; margin-top: 0.2em }
footer { display: flex; align-items: center; justify-content: space-between; gap: 0.5rem; min-height: 1.9rem }
.verdict { color: var(--primary-text); font-size: 0.83rem; font-weight: 600 }
.verdict.has-gaps { color: var(--missing-text) }

@media (max-width: 62rem) { .board { grid-template-columns: repeat(2, minmax(0, 1fr)) } }
@media (max-width: 36rem) { .board { grid-template-columns: minmax(0, 1fr) } }
