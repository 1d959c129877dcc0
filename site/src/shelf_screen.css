.shelf {
  display: grid;
  grid-template-columns: repeat(auto-fill, minmax(min(13rem, 42%), 1fr));
  gap: 2rem;
  padding: 0 0 2rem;
  list-style: none;
}

/* A date comes just after its book, so room is kept for it, and the button doesn't move. */
.shelf li { display: grid; grid-template: auto minmax(2rem, 1fr) auto / minmax(0, 1fr) }
.last-written { margin: .75rem 0 0; font-size: .8rem; line-height: 1.25rem; text-align: center }

.shelf a { display: block; text-decoration: none; transition: translate .15s }
.shelf a:hover { translate: 0 -4px }
.shelf button { display: flex; grid-row: 3; margin: .5rem auto 0 }
.shelf:empty { display: none }
.start { max-width: 36rem }
