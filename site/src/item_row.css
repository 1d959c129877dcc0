.item { display: flex; flex: 1; flex-wrap: wrap; align-items: center; gap: .4rem .9rem; min-width: 0; padding-block: .25rem }
.kind { display: grid; flex: none; place-items: center; width: 2.5rem; height: 2.5rem; border-radius: .5rem; color: #5a4636 }
.kind.story { background: #ecd9dd }
.kind.recipe { background: #dde7d3 }
.kind.note { background: #f8e9b0 }

.about { flex: 1 1 11rem; min-width: 0; overflow-wrap: anywhere }
.about h2 { margin: 0; font: 600 1.25rem/1.25 var(--font-heading) }
.about a { color: inherit; text-decoration: none }
.about a:hover { text-decoration: underline }
.about p { margin: 0; font-size: .9rem }

.badges { display: flex; flex-wrap: wrap; gap: .35rem; min-width: 0 }
