// The keeper's stories, recipes and notes: writing them, ordering them and choosing their readers.
import calls { Edit, Seen }
import codec
import time
import server/backend { After, Now, Tx, User }
import ../share/chapter { Chapter }
import ../share/sharing { Reader, Sharing, Slot }
import ../share/titles { Title }
import ../share/writing { Body, Caption, Kind, Writing }
import ./access
import ./book { Book, day_in, has_landed, have_moved, is_replaced, most_items }
import ./saved_rows { states_differ_only_in, saved_book, saved_writing, slots_in }
import ./sharing_checks
import ./state { State }

// What the keeper's editor has.
pub data Details {
  kind: Kind,
  title: Title,
  caption: Caption,
  body: Body,
  sharing: Sharing,
  chapter_id: Text? = none,
}

fn Details.writing(self) -> Writing {
  Writing { kind: @kind, title: @title, caption: @caption, body: @body }
}

fn Details.slot(self, id: Str, written_on: time.Date?) -> Slot {
  Slot { id, sharing: @sharing, chapter_id: @chapter_id, written_on }
}

pub data Item { key id: Text, details: Details }

// An item without its text.
pub data Listed {
  key id: Text,
  kind: Kind,
  title: Text,
  caption: Text,
  sharing: Sharing,
  chapter_id: Text?,
}

pub data Outline { title: Text, today: time.Date, items: List<Listed>, chapters: List<Chapter> }

export query outline(user: User, db: State, now: Now) -> Outline {
  book = access.own_book(db, user)
  items = book.slots.map(slot => {
    Writing { kind, title, caption, .. } = access.own_writing(db, user, slot.id)
    Listed { id: slot.id, kind, title, caption, sharing: slot.sharing, chapter_id: slot.chapter_id }
  })

  Outline { title: book.cover.title, today: book.today(now), items, chapters: book.chapters }
}

export query one(user: User, db: State, id: Text) -> Item {
  saved_item(db, user, access.own_book(db, user), id)
}

fn saved_item(db: State, user: User, book: Book, id: Str) -> Item {
  Slot { sharing, chapter_id, .. } = book.slot(id)
  Writing { kind, title, caption, body } = access.own_writing(db, user, id)
  Item { id, details: Details { kind, title, caption, body, sharing, chapter_id } }
}

// Readers see an item's id. It's random, since the gaps in a counter would count the hidden items.
export mutation add(_user: User, details: Details) -> After<NewItem, Text> {
  claim if succeeds { identical(result.value.details, details) }

  After(NewItem { id: codec.hex(Random.bytes(10)), details })
}

data NewItem { id: Text, details: Details }

NewItem is backend.Change {
  fn save(self, user: User, edit db: State, edit tx: Tx) -> Text {
    claim if succeeds { states_differ_only_in(old db, db, user.id, [result], none) }
    claim if succeeds { is_saved_as(db, user.id, result, @details) }
    claim if succeeds { not ids_in(old db, user.id).has(result) }
    claim if succeeds {
      spec added = @details.slot(result, today_in(old db, user.id, old tx.now))
      has_landed(slots_in(db, user.id), [added], @details.chapter_id, none)
    }

    var book = access.own_book(db, user)
    if book.slots.size >= most_items {
      fail calls.invalid("Your scrapbook is full. It has room for {most_items} items.")
    }

    today = book.today(tx.now)
    slot = @details.slot(@id, today)
    sharing_checks.check(book, slot, today)
    book.add(slot)
    db.put_book(user.id, book, tx.now)
    db.put_writing(user.id, @id, @details.writing(), tx.now)
    @id
  }
}

// The words, their readers and their chapter are saved together, so new words never reach the old
// readers.
export mutation update(
  user: User,
  edit db: State,
  now: Now,
  id: Text,
  change: Edit<Details>,
) -> Details {
  claim if succeeds { states_differ_only_in(old db, db, user.id, [id], none) }
  claim if succeeds { is_saved_as(db, user.id, id, result) }
  claim if succeeds {
    any was: Details { change.over(was) returns sent and identical(sent, result) }
  }

  claim if succeeds {
    spec edited = result.slot(id, day_after_saving(old db, user.id, id, result, now))
    is_replaced(slots_in(old db, user.id), slots_in(db, user.id), edited)
  }

  var book = access.own_book(db, user)
  saved = saved_item(db, user, book, id).details
  details = change.over(saved)
  (today, last_day) = (book.today(now), book.slot(id).written_on)

  // After a change of time zone, today can be earlier than a day that she has already written on.
  is_newer = details.writing() != saved.writing() and (last_day is not some(day) or day < today)
  edited = details.slot(id, if is_newer { today } else { last_day })
  sharing_checks.check(book, edited, today)
  book.replace(edited)
  db.put_book(user.id, book, now)
  db.put_writing(user.id, id, details.writing(), now)
  details
}

// Puts an item in a chapter or in none, just before another item there, or else last. `agreed` has
// the ids of the relatives to whom she's willing to show that chapter.
export mutation move(
  user: User,
  edit db: State,
  now: Now,
  id: Text,
  before: Text?,
  chapter_id: Text? = none,
  agreed: List<Text> = [],
) {
  claim if succeeds { states_differ_only_in(old db, db, user.id, [id], none) }
  claim if succeeds {
    have_moved(slots_in(old db, user.id), slots_in(db, user.id), [id], chapter_id, before)
  }

  claim if succeeds { shows_chapters_only_to(old db, db, user.id, now, agreed) }
  claim identical(db.writings, old db.writings)

  move_items(edit db, user, now, [id], chapter_id, before, agreed)
}

// Puts items at the end of a chapter, or of those in none. They keep the order that they had.
export mutation move_together(
  user: User,
  edit db: State,
  now: Now,
  ids: List<Text>,
  chapter_id: Text?,
  agreed: List<Text> = [],
) {
  claim if succeeds { states_differ_only_in(old db, db, user.id, ids, none) }
  claim if succeeds {
    have_moved(slots_in(old db, user.id), slots_in(db, user.id), ids, chapter_id, none)
  }

  claim if succeeds { shows_chapters_only_to(old db, db, user.id, now, agreed) }
  claim identical(db.writings, old db.writings)

  move_items(edit db, user, now, ids, chapter_id, none, agreed)
}

fn move_items(
  edit db: State,
  user: User,
  now: Now,
  ids: [Text],
  chapter_id: Text?,
  before: Text?,
  agreed: [Text],
) {
  proved require before is none or ids.size == 1
  claim if succeeds { shows_chapters_only_to(old db, db, user.id, now, agreed) }

  was = access.own_book(db, user)
  var book = copy was
  book.move(ids, chapter_id, before)
  today = was.today(now)
  sharing_checks.check_move(was, ids, chapter_id, agreed, today)
  prove every relative in was.relatives {
    agreed.has(relative.id) or gains_no_chapter(was, book, Reader { id: relative.id, today })
  } by {
    chapter.move_shows_only_its_chapter(was.slots, book.slots, ids, chapter_id, Reader {
      id: relative.id,
      today,
    })
  }

  db.put_book(user.id, book, now)
}

export mutation delete(user: User, edit db: State, now: Now, seen: Seen<Item>) {
  claim if succeeds {
    states_differ_only_in(old db, db, user.id, [seen.value.id], none)
  }

  claim if succeeds { not ids_in(db, user.id).has(seen.value.id) }

  var book = access.own_book(db, user)
  id = seen.value.id
  seen.check_unchanged(saved_item(db, user, book, id))
  if book.slots.first_where(slot => slot.sharing.refers_to.has(id)) is some(referrer) {
    title = access.own_writing(db, user, referrer.id).title
    fail calls.invalid(
      "“{title}” refers to this item. Change that first, and then you can delete this."
    )
  }

  book.remove(id)
  db.put_book(user.id, book, now)
  db.writings.remove((user.id, id))
  for (_, _, account_id) in db.bookmarks.all().under((user.id, id)).keys() {
    invariant states_differ_only_in(old db, db, user.id, [id], none)
      and not ids_in(db, user.id).has(id)

    db.bookmarks.remove((user.id, id, account_id))
  }
}

// ## What the claims mean

spec fn ids_in(db: State, book_id: Text) -> [Text] { slots_in(db, book_id).map(slot => slot.id) }

// The item has just these words, readers, references and chapter.
spec fn is_saved_as(db: State, book_id: Text, id: Text, details: Details) -> Bool {
  Details { kind, title, caption, body, sharing, chapter_id } = details
  saved_writing(db, book_id, id) == Writing { kind, title, caption, body }
    and ids_in(db, book_id).has(id)
    and every slot in slots_in(db, book_id) {
      slot.id != id or identical((slot.sharing, slot.chapter_id), (sharing, chapter_id))
    }
}

spec fn today_in(db: State, book_id: Text, now: Moment) -> time.Date? {
  day_in((try saved_book(db, book_id)).zone, now)
}

// An item keeps its day, or its lack of one, if its kind, title, caption and words stay the same.
// Otherwise it has the later of that day and today.
spec fn day_after_saving(
  db: State,
  book_id: Text,
  id: Text,
  details: Details,
  now: Moment,
) -> time.Date? {
  Details { kind, title, caption, body, .. } = details
  was = slots_in(db, book_id).first_where(slot => slot.id == id)?.written_on
  if saved_writing(db, book_id, id) == Writing { kind, title, caption, body } { return was }
  today = try today_in(db, book_id, now)
  if was is some(day) and today < day { day } else { today }
}

// No relative but these sees a chapter today that they didn't before.
spec fn shows_chapters_only_to(
  before: State,
  after: State,
  book_id: Text,
  now: Moment,
  agreed: [Text],
) -> Bool {
  saved_book(before, book_id) is some(was)
    and saved_book(after, book_id) is some(moved)
    and day_in(was.zone, now) returns _
    and every relative in was.relatives {
      agreed.has(relative.id)
        or gains_no_chapter(was, moved, Reader { id: relative.id, today: day_in(was.zone, now) })
    }
}

spec fn gains_no_chapter(before: Book, after: Book, reader: Reader) -> Bool {
  every id: Text {
    chapter.is_seen(before.slots, reader, id) or not chapter.is_seen(after.slots, reader, id)
  }
}
