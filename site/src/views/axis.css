.years, .months { display: flex }
span { flex: 1 1 0; min-width: 0; overflow: hidden; white-space: nowrap }
.years span {
  box-shadow: inset 1px 0 var(--border); font-size: 0.8rem; font-weight: 600; text-indent: 0.35rem;
}
.months span { color: var(--muted-foreground); font-size: 0.68rem; text-align: center }

@media (max-width: 48rem) { .months span { font-size: 0.55rem } }
