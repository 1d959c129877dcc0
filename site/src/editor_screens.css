form { max-width: none }
.desk { display: grid; align-items: start; gap: 1.5rem 2.5rem }
.desk > * { min-width: 0 }
.words { min-height: 19rem; max-height: none; padding: 1rem 1.25rem; font: 1.2rem/1.5 var(--font-heading) }

.kinds { display: flex; flex-flow: row wrap; gap: .5rem; margin: 0; padding: 0; border: 0 }
.kinds label { display: flex; align-items: center; gap: .45rem; margin: 0; padding: .5rem .9rem; border: 1px solid var(--border); border-radius: 2rem; background: var(--card); cursor: pointer }
.kinds label:has(:checked) { border-color: var(--primary); color: var(--primary-text) }
.kinds input { margin: 0 }

@media (width < 30rem) {
  .kinds :global(svg) { display: none }
}

@media (width >= 56rem) {
  .desk { grid-template-columns: 1fr 23rem }
}
