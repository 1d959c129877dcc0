.shelf {
  display: grid;
  grid-template-columns: repeat(auto-fill, minmax(min(13rem, 42%), 1fr));
  gap: 2rem;
  padding: 0;
  list-style: none;
}

.shelf:empty { display: none }
.start { max-width: 36rem }
