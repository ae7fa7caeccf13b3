/* It hangs from the top, so that the fields stay still when the preview appears. */
.form-dialog {
  width: min(36rem, 100% - 1.5rem); max-width: none; max-height: 90dvh; margin-top: 6dvh;
}
form { max-width: none }
h2 { font: 600 1.4rem var(--font-heading); overflow-wrap: anywhere }
.preview {
  display: grid; gap: 0.7rem; margin: 0; padding: 0.75rem 0.9rem; border-radius: 8px;
  background: var(--paper); font-size: 0.88rem;
}
.effect {
  display: grid; grid-template-columns: minmax(0, 1fr) 30%; align-items: center; gap: 1rem;
  margin: 0;
}
.compact { grid-template-columns: repeat(auto-fill, minmax(min(18rem, 100%), 1fr)) }
.compact .effect { display: block }
.effect p { margin: 0; overflow-wrap: anywhere }
.effect b { display: block; font-weight: 600 }
.effect small { color: var(--muted-foreground); font-size: 0.83rem }
.waiting {
  align-self: center; margin-inline-end: auto; color: var(--muted-foreground); font-size: 0.88rem;
}
