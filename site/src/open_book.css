.reading { display: grid; gap: 1rem; align-content: start; width: 100%; max-width: 72rem; margin-inline: auto; padding: 1.25rem 1rem 0 }

.binding {
  --faded-ink: #6f5f50;
  --ribbon: #b3312c;
  display: grid;
  gap: .5rem;
  padding: .5rem;
  border-radius: .6rem;
  background: repeating-linear-gradient(0deg, #fff1 0 1px, transparent 1px 3px), var(--cloth);
  box-shadow: 0 10px 28px #0003;
}

.binding :global(.leaf) {
  display: flex;
  flex-direction: column;
  min-width: 0;
  scroll-margin-block-start: 5rem;
  padding: 1.75rem 1.5rem 1rem;
  background: #fdf9ef;
  color: #2f2620;
  font: 1.2rem/1.5 var(--font-heading);
}

.binding :global(.leaf:has(.folio)) { gap: 1.6rem }

.pager { display: grid; grid-template: "back position on" / 1fr auto 1fr; align-items: center; gap: .5rem; padding-block: .5rem 1rem }
.pager .back { grid-area: back; justify-self: start }
.pager .on { grid-area: on; justify-self: end }
.pager p { grid-area: position; display: flex; flex-wrap: wrap; justify-content: center; gap: 0 1rem; margin: 0; color: var(--muted-foreground) }

@media screen and (width < 56rem) {
  .reading { padding-inline: .5rem }
  .binding .leaf.blank { display: none }
  .pager p { flex-direction: column; align-items: center; font-size: .9rem }
}

@media screen and (width >= 56rem) {
  .binding { grid-template-columns: 1fr 1fr; gap: .75rem 0; padding: .75rem 1rem }
  .binding :global(.leaf) { min-height: 41rem; scroll-margin-block-start: 100vh; padding: 2.25rem 2.75rem 1rem }
  .binding :global(.leaf:nth-child(odd)) { box-shadow: inset -26px 0 26px -26px #5a3c1480, -3px 0 0 #e5dac3 }
  .binding :global(.leaf:nth-child(even)) { box-shadow: inset 26px 0 26px -26px #5a3c1480, 3px 0 0 #e5dac3 }
  .binding.whole :global(.leaf) { scroll-margin-block-start: 5rem }
  .pager { position: sticky; bottom: 0; margin-inline: -1rem; padding: .6rem 1rem; background: var(--background) }
}

/* Each page gets a sheet of its own, so the index is right on paper too. */
@media print {
  .reading, .binding { display: block; padding: 0; background: none; box-shadow: none }
  .binding :global(.leaf) { min-height: 92vh; max-width: 36rem; margin-inline: auto; background: none; font-size: 1.35rem; break-inside: avoid }
  .binding :global(.leaf + .leaf) { break-before: page }
  .binding .leaf.blank, .binding :global(input), .pager { display: none }
}
