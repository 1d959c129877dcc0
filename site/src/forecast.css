.forecast { padding-block-start: 1rem; border-block-start: 1px solid var(--border) }
h2 { margin: 0 0 .5rem; font: 600 1.25rem var(--font-heading) }
ul { display: grid; gap: .45rem; margin: 0; padding: 0; list-style: none }
li { display: grid; grid-template-columns: 5.5rem 1fr; align-items: baseline; gap: .3rem .75rem; overflow-wrap: anywhere }
li p { grid-column: 1 / -1; margin: 0; font-size: .95rem }
