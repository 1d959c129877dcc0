.title-page { align-items: center; justify-content: center; gap: .75rem; text-align: center; overflow-wrap: anywhere }
.title-page p { margin: 0 }
.title-page h2 { margin: 0; color: var(--cloth); font-size: 2.5rem; line-height: 1.1 }
.title-page .ornament { width: 2.75rem; height: 2.75rem; color: #a9853f; stroke-width: 1.25 }
.byline, .extent, .last-written, .nothing { color: var(--faded-ink) }
.dedication { max-width: 20rem; margin-block: 1rem; font-style: italic }
.extent, .last-written { font-size: .95rem }

.title-page .bookplate {
  display: grid;
  margin-block: .75rem;
  padding: .9rem 2rem;
  border: 3px double #b89b5e;
}

.bookplate small { color: var(--faded-ink); font-style: italic }
.bookplate b { font-size: 1.4rem; font-weight: 500 }

.index-page { gap: .75rem }
.marked + header { margin-block-start: .75rem }
.index-page header { display: flex; flex-wrap: wrap; align-items: center; justify-content: space-between; gap: .5rem 1rem }
.index-page h2 { margin: 0; color: var(--cloth); font-size: 1.5rem }
.index-page input { width: 13rem; font: 1rem var(--font-sans) }
.index { margin: 0; padding: 0; list-style: none }
.index a { display: flex; align-items: baseline; gap: .5rem; padding: .3rem .15rem; color: inherit; text-decoration: none }
.index a:hover .entry-title { color: var(--cloth); text-decoration: underline }
.index :global(svg) { flex: none; translate: 0 .15rem; color: var(--faded-ink) }
.marked :global(svg) { color: var(--ribbon); fill: currentColor }
.entry-title { overflow-wrap: anywhere }
.leader { flex: 1 0 1rem; border-block-end: 2px dotted #cbbc9f }

.chapter { margin-block-start: .6rem }
.chapter > a { align-items: last baseline; color: var(--cloth); font-weight: 600; line-height: 1.25; break-after: avoid }
.chapter small { display: block; color: var(--faded-ink); font-size: .85rem; font-weight: 400; font-variant-caps: small-caps; letter-spacing: .12em }
.chapter ol { margin: 0; padding: 0; padding-inline-start: .9rem; list-style: none }

@media screen { .passed-over { display: none } }
@media print { .unfound { display: none } }

@media screen and (width >= 56rem) {
  /* It's as tall as the title page, however long the index is. */
  .index-page { contain: size }
  .index { overflow-y: auto }
  .marked { flex: none; max-height: 12rem }
}
