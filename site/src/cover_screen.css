.bindery { display: grid; align-items: start; gap: 2rem 4rem }
.cloths { display: flex; flex-flow: row wrap; gap: .5rem; margin: 0; padding: 0; border: 0 }
.cloths label { margin: 0; padding: .5rem .9rem; border-radius: .4rem; background: var(--cloth); color: #fff; cursor: pointer }
.cloths label:has(:checked) { box-shadow: 0 0 0 2px var(--background), 0 0 0 4px var(--foreground) }
label[for] { margin-block-end: .4rem }

@media (width >= 44rem) {
  .bindery { grid-template-columns: minmax(0, 32rem) 16rem }
}
