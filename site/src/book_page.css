.chapter-opening { margin: 0; color: var(--cloth); font-size: 2rem; font-weight: 500; line-height: 1.15; text-align: center; text-wrap: balance; overflow-wrap: anywhere }
.chapter-opening small { display: block; margin-block-end: .4rem; color: var(--faded-ink); font-size: 1rem; font-variant-caps: small-caps; letter-spacing: .18em }
.chapter-opening::after { content: ""; display: block; width: 4rem; margin: .8rem auto 0; border-block-end: 3px double #b89b5e }

/* It sits in the top margin, and so takes next to no room from the page's words. */
.running-head { margin: -1.2rem 0 -.75rem; color: var(--faded-ink); font-size: .85rem; font-variant-caps: small-caps; letter-spacing: .08em; line-height: 1.2; text-align: center; overflow-wrap: anywhere }

.clipping { position: relative; overflow-wrap: anywhere }
.clipping header { margin-block-end: .5rem }
.clipping h2 { margin: 0; color: var(--cloth); font-size: 1.5rem; line-height: 1.2 }
.caption { margin: .15rem 0 0; color: var(--faded-ink); font-size: .95rem; font-style: italic }
.words { clear: both }

.carried { margin: 0 0 .5rem; color: var(--faded-ink); font-size: .9rem; font-style: italic }
.carried.onward { margin: .5rem 0 0; text-align: end }
.see-also { display: block; width: fit-content; color: var(--cloth); font-size: .95rem; font-style: italic }
.words + .see-also { margin-block-start: .5rem }

/* Arabic letters are joined, so a story that begins from the right keeps its first word whole. */
.story.opening .words :global(p:first-child:dir(ltr))::first-letter {
  initial-letter: 2;
  margin-inline-end: .4rem;
  color: var(--cloth);
}

/* Recipes and notes are on scraps of their own, taped to the page. */
.recipe, .note { margin-inline: -.75rem; padding: 1rem 1.25rem; box-shadow: 0 1px 4px #4a30103a }
.recipe { background: #fff }
.recipe header { padding-block-end: .4rem; border-block-end: 2px solid #e2a39b }
.note { background: #fbf0c4; rotate: -.6deg; font-style: italic }
.note:nth-child(even) { rotate: .5deg }

.recipe::before, .note::before {
  content: "";
  position: absolute;
  inset: -.6rem auto auto calc(50% - 2.5rem);
  width: 5rem;
  height: 1.2rem;
  background: color-mix(in srgb, var(--cloth) 22%, #f3e6c8aa);
  rotate: -2deg;
}

.folio { margin: auto 0 0; color: var(--faded-ink); font-size: .95rem; text-align: center }
