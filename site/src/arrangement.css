.group { display: grid; gap: .6rem; grid-template-columns: minmax(0, 1fr) }
.group + .group { padding-block-start: 1.1rem; border-block-start: 1px solid var(--border) }
.loose { margin: 0; font: italic 1.25rem var(--font-heading) }
.hint { font-size: .9rem }

/* A list with no rows is still a place to drop one. */
.in-parts :global(.items:not(:has(> li))) { display: grid; place-content: center; min-height: 3.25rem; border: 2px dashed var(--border); border-radius: var(--radius); color: var(--muted-foreground) }
.in-parts :global(.items:not(:has(> li)))::before { content: "Drag items here" }
.in-parts.folded :global(.items:not(:has(> li))) { min-height: 1.75rem; border-width: 1px; font-size: .85rem }
.in-parts.folded :global(.items:not(:has(> li)))::before { content: "Folded shut. What you drop here goes last." }

.tick { display: grid; flex: none; place-content: center; align-self: stretch; width: 2rem; margin: 0; cursor: pointer }
.tick input { margin: 0 }
