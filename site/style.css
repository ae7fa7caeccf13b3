@import "stet/look";

@palette { color: #176b60; gray: warm }

:root {
  --font-heading: "Iowan Old Style", Charter, "Palatino Linotype", Georgia, "Liberation Serif", serif;
  --paper: light-dark(#f6f4ee, #151716);
  --well: light-dark(#ece9df, #1d201f);
  --sheet: light-dark(#fff, #262a28);
  --received: light-dark(#2c8175, #2d8376);
  --waived: light-dark(#a5a3d6, #7775b5);
  --missing: light-dark(#f3b54f, #d99a32);
  --missing-text: light-dark(#945200, #f3b54f);
  --sent-back: light-dark(#d1503f, #e0665a);
  --sent-back-text: light-dark(#a93122, #f5a097);
}

body, .shell { background: var(--paper) }
h1 { font-size: 2.1rem; letter-spacing: -0.01em; overflow-wrap: anywhere }
main.flow { max-width: 84rem }
main > .alert { max-width: none }
.shell > .alert { max-width: none; margin: 1rem 1rem 0 }
.brand { white-space: nowrap }

@media (min-width: 62rem) { .shell > header { padding-inline: max(2.5rem, 50% - 39.5rem) } }
@media (max-width: 62rem) { .shell > header .wide-only { display: none } }

/* The follow-up's printout goes to the seller. A screen's own style sheet can't reach the frame. */
@media print {
  :root { color-scheme: light }
  .shell > header { display: none }
  html, body, .shell { background: none }
}

.whole-page { display: block; padding: 0; border: 0; border-radius: 0 }
.whole-page.dropping::after {
  content: "Drop to log these documents"; position: fixed; inset: 1rem; z-index: 100; display: grid;
  place-items: center; border: 3px dashed var(--received); border-radius: 1rem; pointer-events: none;
  background: color-mix(in srgb, var(--paper) 88%, transparent); font: 600 2rem var(--font-heading);
}

.panel {
  --background: var(--sheet);
  display: grid; grid-template-columns: minmax(0, 1fr); gap: 0.8rem; padding: 1.1rem 1.25rem;
  border: 1px solid var(--border); border-radius: 12px; background: var(--sheet);
}
.panel > * { margin-block: 0 }
.panel > ul:empty { display: none }
.floating-panel:has(.about) { min-width: 0; width: 20rem }
.pair {
  display: grid; grid-template-columns: repeat(auto-fit, minmax(11rem, 1fr)); align-items: start;
  gap: 1rem;
}
.panel b { font-weight: 600 }
@media (min-width: 48rem) { .panel td { padding-block: 0.45rem } }
.ref { display: block }
.fault { display: block; color: var(--sent-back-text) }

/* Each status has a pattern as well as a color, for paper and for those who can't tell them apart. */
[data-status] { flex-basis: 0; min-width: 0; border-radius: 2px; print-color-adjust: exact }
[data-status=received] { background: var(--received) }
[data-status=waived] {
  background: radial-gradient(#fff9 1px, transparent 1.3px) center / 5px 5px, var(--waived);
}
[data-status=missing] {
  background: repeating-linear-gradient(135deg, #fff5 0 2px, transparent 2px 6px), var(--missing);
}
[data-status=sent_back] {
  background: repeating-linear-gradient(45deg, #fff5 0 2px, transparent 2px 6px), var(--sent-back);
}
[data-status=not_existing] {
  background: linear-gradient(90deg, var(--muted-foreground) 2px, transparent 0) center / 5px 1px repeat-x;
}
