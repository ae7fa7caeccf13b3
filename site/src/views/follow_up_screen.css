.desk {
  display: grid; grid-template-columns: minmax(0, 1fr) 19rem; align-items: start; gap: 1.25rem;
}
aside { position: sticky; top: 4.5rem; order: 1 }
fieldset { display: grid; gap: 0.5rem; margin: 0; padding: 0; border: 0 }
fieldset button { width: 100% }

.letter {
  padding: clamp(1.25rem, 5vw, 3.5rem); border-radius: 4px; background: var(--sheet);
  box-shadow: 0 1px 3px #0002, 0 10px 30px #0001;
  font: 1.08rem / 1.5 var(--font-heading); font-variant-numeric: lining-nums; overflow-wrap: anywhere;
}
.letter h2 { margin-bottom: 0.6rem; font-size: 1.5rem }
.letter h3 { margin: 1.4rem 0 0.25rem; font-size: 1.08rem; break-after: avoid }
.letter a { text-decoration: none }
.letter ul { margin: 0; padding-inline-start: 1.2rem }
mark {
  padding: 0;
  background: linear-gradient(transparent 58%, color-mix(in srgb, var(--missing) 40%, transparent) 0);
  color: inherit;
}
.note { margin: 0.2rem 0 0 1.2rem; color: var(--sent-back-text); font-style: italic }

@media (max-width: 52rem) {
  .desk { grid-template-columns: minmax(0, 1fr) }
  aside { position: static; order: 0 }
}

@media print {
  header, .desk > aside { display: none }
  .desk { display: block }
  .letter { padding: 0; box-shadow: none }
}
