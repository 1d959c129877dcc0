.item { display: flex; flex: 1; flex-wrap: wrap; align-items: center; gap: .4rem .9rem; min-width: 0; padding-block: .25rem }
.kind { display: grid; flex: none; place-items: center; width: 2.5rem; height: 2.5rem; border-radius: .5rem; color: #5a4636 }
.kind.story { background: #ecd9dd }
.kind.recipe { background: #dde7d3 }
.kind.note { background: #f8e9b0 }

.about { flex: 1 1 11rem; min-width: 0; overflow-wrap: anywhere }
.about h2 { margin: 0; font: 600 1.25rem/1.25 var(--font-heading) }
.about a { color: inherit; text-decoration: none }
.about a:hover { text-decoration: underline }
.about p { margin: 0; font-size: .9rem }

.badges { display: flex; flex-wrap: wrap; gap: .35rem; min-width: 0 }
.badge { height: auto; max-width: 100%; font-size: .875rem; white-space: normal }

.previews .person { gap: .5rem; padding: .2rem .9rem .2rem .2rem; border: 1px solid var(--border); border-radius: 2rem; background: var(--card); color: inherit; text-decoration: none }
.previews .person:hover { border-color: var(--primary) }

.group { display: grid; gap: .6rem; grid-template-columns: minmax(0, 1fr) }
.group + .group { padding-block-start: 1.1rem; border-block-start: 1px solid var(--border) }
.loose { margin: 0; font: italic 1.25rem var(--font-heading) }
.hint { font-size: .9rem }

/* A list with no rows is still a place to drop one. */
.in-parts :global(.items:not(:has(> li))) { display: grid; place-content: center; min-height: 3.25rem; border: 2px dashed var(--border); border-radius: var(--radius); color: var(--muted-foreground) }
.in-parts :global(.items:not(:has(> li)))::before { content: "Drag items here" }
.in-parts.folded :global(.items:not(:has(> li))) { min-height: 1.75rem; border-width: 1px; font-size: .85rem }
.in-parts.folded :global(.items:not(:has(> li)))::before { content: "Folded shut. What you drop here goes last." }

.tick { display: grid; flex: none; place-content: center; align-self: stretch; width: 2rem; margin: 0; cursor: pointer }
.tick input { margin: 0 }
