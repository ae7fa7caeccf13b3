.block { height: 2.1rem; border-radius: 4px }
.block > :global(button) {
  display: grid; place-items: center; width: 100%; height: 100%; min-height: 0; padding: 0;
  border-radius: 4px; overflow: hidden; background: none;
}
.block > :global(button:is(:hover, [aria-expanded=true])) {
  box-shadow: inset 0 0 0 2px var(--foreground);
}
.source {
  max-width: 100%; padding: 0 0.5rem; overflow: hidden; color: #fff; font-size: 0.75rem;
  text-overflow: ellipsis; white-space: nowrap;
}
.size {
  padding: 0 0.3rem; border-radius: 1rem; background: #fffe; color: #3d2600; font-size: 0.72rem;
  font-weight: 700;
}

.about { display: grid; gap: 0.6rem; font-size: 0.9rem; overflow-wrap: anywhere }
.about p { margin: 0 }
.about hgroup p { color: var(--muted-foreground); font-size: 0.8rem }
.about b { font-weight: 600 }
.about .row { --gap: 0.4rem }
