// Adding, renaming, moving and deleting the chapters of the keeper's book.
import calls { Edit, Seen }
import server/backend { Now, Tx, User }
import ../share/chapter { Chapter }
import ../share/look_alikes
import ../share/titles { Title }
import ./access
import ./book { Book, ids_under, most_chapters, slots_under }
import ./saved_rows { states_differ_only_in, slots_in }
import ./state { State }

// What the keeper's form has.
pub data Naming { title: Title }

export mutation add(user: User, edit db: State, edit tx: Tx, naming: Naming) -> Text {
  claim if succeeds { states_differ_only_in(old db, db, user.id, [], result) }

  var book = access.own_book(db, user)
  if book.chapters.size >= most_chapters {
    fail calls.invalid("A scrapbook can have up to {most_chapters} chapters.")
  }

  added = Chapter { id: tx.new_id(), title: naming.title }
  check_title(book, added)
  book.add_chapter(added)
  db.put_book(user.id, book, tx.now)
  added.id
}

export mutation rename(
  user: User,
  edit db: State,
  now: Now,
  id: Text,
  change: Edit<Naming>,
) -> Naming {
  claim if succeeds { states_differ_only_in(old db, db, user.id, [], id) }

  var book = access.own_book(db, user)
  naming = change.over(Naming { title: book.chapter(id).title })
  renamed = Chapter { id, title: naming.title }
  check_title(book, renamed)
  book.replace_chapter(renamed)
  db.put_book(user.id, book, now)
  naming
}

// Puts a chapter just before another, or else last.
export mutation move(user: User, edit db: State, now: Now, id: Text, before: Text?) {
  claim if succeeds {
    states_differ_only_in(old db, db, user.id, ids_under(slots_in(old db, user.id), id), id)
  }

  claim if succeeds {
    is_permutation(slots_in(db, user.id), slots_in(old db, user.id))
  }

  claim if succeeds {
    identical(slots_under(slots_in(db, user.id), id), slots_under(slots_in(old db, user.id), id))
  }

  claim identical((db.writings, db.bookmarks), (old db.writings, old db.bookmarks))

  var book = access.own_book(db, user)
  book.move_chapter(id, before)
  db.put_book(user.id, book, now)
}

export mutation delete(user: User, edit db: State, now: Now, seen: Seen<Chapter>) {
  claim if succeeds {
    states_differ_only_in(old db, db, user.id, [], seen.value.id)
  }

  var book = access.own_book(db, user)
  saved = book.chapter(seen.value.id)
  seen.check_unchanged(saved)
  book.remove_chapter(saved.id)
  db.put_book(user.id, book, now)
}

// She picks a chapter by its title, so two that looked alike could show the wrong one to a reader.
fn check_title(book: Book, titled: Chapter) {
  title_key = look_alikes.key(titled.title)
  if title_key.is_blank() {
    fail calls.invalid("Enter a title that can be seen.", field: "title")
  }

  if book.chapters.any(
    other => other.id != titled.id and look_alikes.key(other.title) == title_key
  ) {
    fail calls.invalid("You already have a chapter with that title.", field: "title")
  }
}
