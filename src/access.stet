// Who may see and do what. Books are private rows, and only the functions here can look inside one,
// so queries and mutations don't test the user themselves.
import calls
import time
import server/backend { User }
import server/private_rows { Private }
import ../share/cover { Cover }
import ../share/sharing { Reader, Slot }
import ../share/writing { Writing }
import ./book { Book, Relative }
import ./state { State }
import ./typesetting

// ## The keeper

// Returns none if the row is someone else's.
pub fn own<T>(user: User, stored: Private<T>) -> read T? {
  from stored

  claim if result is not none { stored.owner == user.id }

  stored.read(private_rows.read_as(user.id))
}

// The book that this user keeps, if they've started one.
pub fn find_own_book(db: State, user: User) -> Book? {
  stored = try db.books.get(user.id)
  own(user, stored)
}

pub fn own_book(db: State, user: User) -> Book {
  find_own_book(db, user) else fail calls.not_found("You haven't started a scrapbook yet.")
}

pub fn own_writing(db: State, user: User, item_id: Str) -> Writing {
  stored = db.writings.get((user.id, item_id)) else fail calls.not_found()
  own(user, stored) else fail calls.not_found()
}

// ## Readers

// The covers of the books that have this user as a relative, by id.
pub fn shared_covers(db: State, user: User) -> Map<Text, Cover> {
  var covers = Map<Text, Cover>()
  account = db.accounts.get(user.id) else return covers
  for row in db.books.all_with_key(it => it.reader_address, account.email) {
    stored = row.value()
    if stored.read(private_rows.read_as(stored.owner)) is some(book) {
      covers[row.key()] = book.cover
    }
  }

  covers
}

// All that one person may know of a book. Editions and bookmarks are made from this, and it keeps
// no trace of a hidden item, so they have nothing to give away.
pub check Pass {
  pub readonly cover: Cover,
  pub readonly reader_name: Text?,
  slots: List<Slot>,
  key: private_rows.Reader,
}

// A stranger gets the same answer as for a book that doesn't exist.
pub fn pass_for(db: State, user: User, book_id: Str, now: Moment) -> Pass {
  key = private_rows.read_as(book_id)
  book = find_book(db, key) else fail not_on_shelf()
  if book_id == user.id {
    return Pass { cover: book.cover, reader_name: none, slots: book.slots, key }
  }

  account = db.accounts.get(user.id) else fail not_on_shelf()
  relative = book.relative_at(account.email) else fail not_on_shelf()
  relative_pass(book, relative, book.today(now), key)
}

// The keeper borrows the pass of one of her own relatives.
pub fn preview_pass(db: State, user: User, relative_id: Str, now: Moment, day: time.Date?) -> Pass {
  claim if succeeds { result.key.owner == user.id }

  book = own_book(db, user)
  today = day else book.today(now)
  relative_pass(book, book.relative(relative_id), today, private_rows.read_as(user.id))
}

fn relative_pass(
  book: Book,
  relative: Relative,
  today: time.Date,
  take key: private_rows.Reader,
) -> Pass {
  slots = sharing.visible(book.slots, Reader { id: relative.id, today })
  Pass { cover: book.cover, reader_name: relative.name, slots, key }
}

fn find_book(db: State, key: private_rows.Reader) -> Book? {
  stored = try db.books.get(key.owner)
  stored.read(key)
}

fn not_on_shelf() -> calls.CallError { calls.not_found("That scrapbook isn't on your shelf.") }

pub fn Pass.book_id(self) -> Str { @key.owner }

pub fn Pass.item_ids(self) -> List<Text> { @slots.map(slot => slot.id) }

pub fn Pass.items(self, db: State) -> List<typesetting.Item> {
  @slots.map(slot => {
    stored = db.writings.get((@key.owner, slot.id)) else panic("every slot has its words")
    writing = stored.read(@key) else panic("a book's words are its keeper's")
    typesetting.Item { id: slot.id, writing, refers_to: slot.sharing.refers_to }
  })
}
