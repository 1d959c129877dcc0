.chapter-heading { display: flex; flex-flow: row nowrap; align-items: center; gap: .25rem .4rem; margin: 0 }
.chapter-heading [aria-expanded]:not(:hover) { background: none }
.naming { flex: 1; min-width: 0; overflow-wrap: anywhere }
.naming h2 { margin: 0; color: var(--primary-text); font: 600 1.6rem/1.2 var(--font-heading) }
.naming p { display: flex; flex-wrap: wrap; gap: 0 1rem; margin: .15rem 0 0; font-size: .95rem }
.seen-by { display: inline-flex; align-items: baseline; gap: .35rem }
.seen-by :global(svg) { flex: none; translate: 0 .18rem }
