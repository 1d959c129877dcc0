.shelf {
  display: grid;
  grid-template-columns: repeat(auto-fill, minmax(min(13rem, 42%), 1fr));
  gap: 2rem;
  padding: 0 0 2rem;
  list-style: none;
}

.shelf a { display: block; text-decoration: none; transition: translate .15s }
.shelf a:hover { translate: 0 -4px }
.shelf button { display: flex; margin: .75rem auto 0 }
.shelf:empty { display: none }
.start { max-width: 36rem }
