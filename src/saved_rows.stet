// What the claims about the store are written in. None of this runs.
import server/private_rows { Private }
import ../share/sharing { Slot }
import ../share/writing { Writing }
import ./book { Book, Relative }
import ./state { State }

pub spec fn saved_book(db: State, book_id: Text) -> Book? {
  (try db.books.row(book_id)).read(private_rows.read_as(book_id))
}

pub spec fn saved_writing(db: State, book_id: Text, item_id: Text) -> Writing? {
  (try db.writings.row((book_id, item_id))).read(private_rows.read_as(book_id))
}

// The relative who has this account's address.
pub spec fn relative_of(db: State, user_id: Text, book: Book) -> Relative? {
  book.relative_at((try db.accounts.row(user_id)).email)
}

pub spec fn is_shared_with(stored: Private<Book>, address: Text) -> Bool {
  stored.read(private_rows.read_as(stored.owner)) is some(book)
    and any relative in book.relatives { relative.address() == address }
}

// These items have been added or deleted, or have new places, chapters, readers, words or
// bookmarks. This chapter has been added, deleted, renamed or moved. All else that's saved is the
// same, but for the times in `used_until`. The mutations in items.stet and chapters.stet claim
// this, and privacy.stet goes on from it. `books_differ_only_in` says the same of one book, and
// `slots_differ_only_in` of its list of items.
pub spec fn states_differ_only_in(
  before: State,
  after: State,
  book_id: Text,
  item_ids: [Text],
  chapter_id: Text?,
) -> Bool {
  identical(after.accounts, before.accounts)
    and identical(after.put_away, before.put_away)
    and identical(after.invitations, before.invitations)
    and after.books.differs_only_at(before.books, book_id)
    and saved_book(before, book_id) is some(old_book)
    and saved_book(after, book_id) is some(new_book)
    and book.books_differ_only_in(old_book, new_book, item_ids, chapter_id)
    and (every key: (Text, Text) {
      (key.0 == book_id and item_ids.has(key.1))
        or identical(after.writings.row(key), before.writings.row(key))
    })
    and every key: (Text, Text, Text) {
      (key.0 == book_id and item_ids.has(key.1))
        or after.bookmarks.row(key) == before.bookmarks.row(key)
    }
}

pub spec fn slots_in(db: State, book_id: Text) -> [Slot] {
  if saved_book(db, book_id) is some(book) { book.slots } else { [] }
}
