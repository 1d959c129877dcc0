// Who may see and do what. Books are private rows, and only the functions here can look inside one,
// so queries and mutations don't test the user themselves.
import calls
import time
import server/backend { User }
import server/private_rows { Private }
import ../share/chapter { Chapter }
import ../share/cover { Cover }
import ../share/sharing { Reader, Slot }
import ../share/writing { Writing }
import ./book { Book, day_in, Relative }
import ./saved_rows { is_shared_with, relative_of, saved_book, saved_writing }
import ./state { State }
import ./typesetting

// ## The keeper

// Returns none if the row is someone else's.
pub fn own<T>(user: User, stored: Private<T>) -> read T? {
  from stored

  claim if result is not none { stored.owner == user.id }

  stored.read(private_rows.read_as(user.id))
}

// The book that this user keeps, if they've started one.
pub fn find_own_book(db: State, user: User) -> Book? {
  stored = try db.books.get(user.id)
  own(user, stored)
}

pub fn own_book(db: State, user: User) -> Book {
  claim succeeds == (saved_book(db, user.id) is not none)
  claim if succeeds { identical(saved_book(db, user.id), some(result)) }

  find_own_book(db, user) else fail calls.not_found("You haven't started a scrapbook yet.")
}

pub fn own_writing(db: State, user: User, item_id: Str) -> Writing {
  stored = db.writings.get((user.id, item_id)) else fail calls.not_found()
  own(user, stored) else fail calls.not_found()
}

// ## Readers
// These read a book in place. Copying one would take longer the more that it hides.

// The ids of the books that have this user as a relative, with their covers.
pub fn shared_covers(db: State, user: User) -> List<(Text, Cover)> {
  account = db.accounts.get(user.id) else return []
  ids_shared_with(db, account.email).map(id => (id, cover_of(db, id)))
}

pub fn ids_shared_with(db: State, address: Text) -> List<Text> {
  claim result.strictly_sorted((a, b) => a < b)
  claim every id: Text {
    result.has(id) == (db.books.row(id) is some(stored) and is_shared_with(stored, address))
  }

  db.books.all_with_key(it => it.reader_address, address).keys()
}

fn cover_of(db: State, book_id: Str) -> Cover {
  cover = db.books.read(book_id, stored => {
    stored.read(private_rows.read_as(stored.owner))?.cover else panic("an owner can read a row")
  })

  cover else panic("the index only has books that exist")
}

// What an invitation may say.
pub data Invitee { name: Text, cover: Cover }

// Returns none unless the book has a relative with this address.
pub fn invitee_at(db: State, book_id: Str, address: Str) -> Invitee? {
  claim if saved_book(db, book_id) is some(book) and book.relative_at(address) is some(relative) {
    result == Invitee { name: relative.name, cover: book.cover }
  } else {
    result is none
  }

  try db.books.read(book_id, stored => {
    book = try stored.read(private_rows.read_as(book_id))
    some(Invitee { name: (try book.relative_at(address)).name, cover: book.cover })
  })
}

// The part of a book that one person may know of. It keeps no trace of a hidden item, or of a
// chapter that has nothing for them.
pub type Extract {
  pub readonly cover: Cover,
  pub readonly reader_name: Text?,
  pub readonly slots: List<Slot>,
  pub readonly chapters: List<Chapter>,
}
  claim sharing.is_closed(@slots)

// Editions and bookmarks are made from this, so they have nothing to give away.
pub check Pass { pub readonly extract: Extract, key: private_rows.Reader }

// A stranger gets the same answer as for a book that doesn't exist.
pub fn pass_for(db: State, user: User, book_id: Str, now: Moment) -> Pass {
  claim succeeds == may_open(db, user.id, book_id)
  claim if fails refusal { identical(refusal, not_on_shelf()) }
  claim if succeeds {
    result.key.owner == book_id and is_extract(db, user.id, book_id, now, result.extract)
  }

  key = private_rows.read_as(book_id)
  extract = db.books.read(book_id, stored => {
    book = stored.read(key) else fail not_on_shelf()
    if book_id == user.id {
      chapters = chapters_of(book.slots, book.chapters)
      return Extract { cover: book.cover, reader_name: none, slots: book.slots, chapters }
    }

    account = db.accounts.get(user.id) else fail not_on_shelf()
    relative = book.relative_at(account.email) else fail not_on_shelf()
    extract_for(book, relative, book.today(now))
  })

  Pass { extract: extract else fail not_on_shelf(), key }
}

// Refuses the book's keeper, and whoever can't open it.
pub fn check_is_reader(db: State, user: User, book_id: Str, now: Moment) {
  _ = pass_for(db, user, book_id, now)
  if book_id == user.id {
    fail calls.invalid("Your own scrapbook stays on your shelf.")
  }
}

// The keeper borrows the pass of one of her own relatives.
pub fn preview_pass(db: State, user: User, relative_id: Str, now: Moment, day: time.Date?) -> Pass {
  claim if succeeds { result.key.owner == user.id }

  book = own_book(db, user)
  extract = extract_for(book, book.relative(relative_id), day else book.today(now))
  Pass { extract, key: private_rows.read_as(user.id) }
}

fn extract_for(book: Book, relative: Relative, today: time.Date) -> Extract {
  claim is_extract_for(book, relative, today, result)

  slots = sharing.visible(book.slots, Reader { id: relative.id, today })
  Extract {
    cover: book.cover,
    reader_name: relative.name,
    slots,
    chapters: chapters_of(slots, book.chapters),
  }
}

// The chapters that have any of these items.
fn chapters_of(slots: [Slot], chapters: [Chapter]) -> List<Chapter> {
  claim identical(result, chapters.filter(chapter => has_any_of(slots, chapter)))

  proof filter_same(
    chapters,
    chapter => has_any_of(slots, chapter),
    chapter => slots.any(slot => slot.chapter_id == chapter.id),
  )
  chapters.filter(chapter => slots.any(slot => slot.chapter_id == chapter.id))
}

fn not_on_shelf() -> calls.CallError { calls.not_found("That scrapbook isn't on your shelf.") }

pub fn Pass.book_id(self) -> Str { @key.owner }

pub fn Pass.item_ids(self) -> List<Text> { @extract.slots.map(slot => slot.id) }

// The latest day on which one of their items was written.
pub fn Pass.last_written(self) -> time.Date? {
  claim is_last_day(@extract.slots, result)

  @extract.slots.filter_map(slot => slot.written_on).max()
}

pub fn Pass.items(self, db: State) -> List<typesetting.Item> {
  claim result.size == @extract.slots.size
  claim typesetting.are_closed(result)
  claim every i, item in result { is_saved_item(db, @key.owner, @extract.slots[i], item) }
  claim every i, item in result {
    identical(
      item.chapter,
      @extract.chapters.first_where(it => it.id == @extract.slots[i].chapter_id),
    )
  }

  @extract.slots.map(slot => {
    stored = db.writings.get((@key.owner, slot.id)) else panic("every slot has its words")
    writing = stored.read(@key) else panic("a book's words are its keeper's")
    chapter = @extract.chapters.first_where(it => it.id == slot.chapter_id)
    typesetting.Item { id: slot.id, writing, refers_to: slot.sharing.refers_to, chapter }
  })
}

// ## What the claims mean

pub spec fn may_open(db: State, user_id: Text, book_id: Text) -> Bool {
  saved_book(db, book_id) is some(book)
    and (user_id == book_id or relative_of(db, user_id, book) is not none)
}

// The keeper gets every item, and a relative just those that they may see today.
pub spec fn is_extract(
  db: State,
  user_id: Text,
  book_id: Text,
  now: Moment,
  extract: Extract,
) -> Bool {
  book = saved_book(db, book_id) else return false
  if user_id == book_id {
    return extract.reader_name is none
      and identical((extract.cover, extract.slots), (book.cover, book.slots))
      and has_its_chapters(book, extract)
  }

  relative_of(db, user_id, book) is some(relative)
    and day_in(book.zone, now) returns _
    and is_extract_for(book, relative, day_in(book.zone, now), extract)
}

pub spec fn is_extract_for(
  book: Book,
  relative: Relative,
  today: time.Date,
  extract: Extract,
) -> Bool {
  identical(extract.cover, book.cover)
    and extract.reader_name == relative.name
    and has_its_chapters(book, extract)
    and identical(extract.slots, sharing.visible_slots(book.slots, Reader {
      id: relative.id,
      today,
    }))
}

// It has a chapter exactly when it has one of its items.
spec fn has_its_chapters(book: Book, extract: Extract) -> Bool {
  identical(extract.chapters, book.chapters.filter(chapter => has_any_of(extract.slots, chapter)))
}

pub spec fn has_any_of(slots: [Slot], chapter: Chapter) -> Bool {
  any slot in slots { slot.chapter_id == chapter.id }
}

// One of the items has this day, and none has a later one. With no day, none of them has any.
pub spec fn is_last_day(slots: [Slot], last: time.Date?) -> Bool {
  day = last else return slots.all(slot => slot.written_on is none)
  (any slot in slots { slot.written_on == day })
    and every slot in slots { slot.written_on is not some(other) or other <= day }
}

pub spec fn is_saved_item(db: State, book_id: Text, slot: Slot, item: typesetting.Item) -> Bool {
  item.id == slot.id
    and identical(item.refers_to, slot.sharing.refers_to)
    and identical(saved_writing(db, book_id, slot.id), some(item.writing))
}
