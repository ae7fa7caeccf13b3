.back {
  display: inline-flex; align-items: center; gap: 0.35rem; justify-self: start; font-size: 0.9rem;
  text-decoration: none;
}
.columns { --gap: 1rem; margin-top: 0; align-items: start }
.stack { --gap: 1rem }
.list li { align-items: start }
.list b { display: block; font-weight: 600 }
.list div { overflow-wrap: anywhere }
.list small { display: block; white-space: normal }

@media (max-width: 36rem) { .segmented button { padding-inline: 0.45rem; font-size: 0.82rem } }
