.standing { display: inline-flex; align-items: baseline; gap: .35rem; color: var(--muted-foreground); font-size: .95rem; white-space: normal }
.standing :global(svg), .miss :global(svg) { flex: none; translate: 0 .18rem }
.reads { color: light-dark(#2f6b35, #8fd096) }
.held { color: light-dark(#8a5400, #eab968) }
.miss { display: flex; grid-column: 1 / -1; align-items: baseline; gap: .35rem; font-size: .95rem; font-weight: 600; white-space: normal }
