fieldset { margin: 0; padding: 0; border: 0 }
legend { font: 600 1.25rem var(--font-heading) }
.nested { display: grid; gap: .35rem; margin-inline-start: .5rem; padding-inline-start: 1.15rem; border-inline-start: 2px solid var(--border) }
.boxes { display: flex; flex-wrap: wrap; gap: .4rem 1.1rem }
.references { display: grid; gap: .4rem }
.references :global(.field-error) { flex-basis: 100% }
.mention { display: flex; align-items: center; justify-content: space-between; gap: 1rem; margin: 0 }
