// Proves the brief's rules of the very queries that the page calls, for any saved data. None of
// this runs.
import server/backend { Now, User }
import server/private_rows
import ../share/sharing { Reader, Slot }
import ./access
import ./book { Book, Relative }
import ./editions
import ./state { State }
import ./typesetting

type Outcome<T, E> = replied(T) | refused(E)

fn outcome<T, E>(call: fn() -> T fails E) -> Outcome<T, E> {
  :replied(call() catch refusal { return :refused(refusal) })
}

spec fn is_saved(db: State, book_id: Text, book: Book) -> Bool {
  db.books.row(book_id) is some(stored)
    and stored.read(private_rows.read_as(book_id)) is some(saved)
    and identical(saved, book)
}

// The relative who has this user's address.
spec fn relative_of(db: State, user: User, book: Book) -> Relative? {
  book.relative_at((try db.accounts.row(user.id)).email)
}

// One visit to a book, by someone other than its keeper.
pub data Visit { book_id: Text, book: Book, relative: Relative }

spec fn is_visit(db: State, user: User, visit: Visit) -> Bool {
  user.id != visit.book_id
    and is_saved(db, visit.book_id, visit.book)
    and identical(relative_of(db, user, visit.book), some(visit.relative))
}

// One item has been added or deleted, or has a new place, new readers or new words. If it's hidden
// from a relative before and after, their edition is exactly the same.
pub fn hidden_item_leaves_no_trace(
  before: State,
  after: State,
  user: User,
  now: Now,
  visit: Visit,
  edited: Book,
  item_id: Text,
) -> ProofOnly<Bool> fails nothing {
  proved require is_visit(before, user, visit) and is_saved(after, visit.book_id, edited)
  proved require identical(after.accounts, before.accounts)
  proved require after.writings.differs_only_at(before.writings, (visit.book_id, item_id))
  proved require identical(edited.cover, visit.book.cover) and edited.zone == visit.book.zone
  proved require identical(edited.relatives, visit.book.relatives)
  proved require sharing.differ_only_in(visit.book.slots, edited.slots, item_id)
  claim result

  Visit { book_id, book, relative } = visit
  reader = Reader { id: relative.id, today: book.today(now) }
  if sharing.visible_ids(book.slots, reader).has(item_id) { return proof_only(true) }
  if sharing.visible_ids(edited.slots, reader).has(item_id) { return proof_only(true) }
  proof sharing.hidden_item_changes_nothing(book.slots, edited.slots, item_id, reader)

  first = access.pass_for(before, user, book_id, now) catch _ { return proof_only(false) }
  second = access.pass_for(after, user, book_id, now) catch _ { return proof_only(false) }
  prove identical(first, second)
  (first_items, second_items) = (first.items(before), second.items(after))
  prove first_items.size == second_items.size
  prove every i in 0..first_items.size { identical(first_items[i], second_items[i]) }
  prove identical(first_items, second_items)

  old_reply = outcome(() => editions.open(user, before, now, book_id))
  new_reply = outcome(() => editions.open(user, after, now, book_id))
  proof_only(identical(old_reply, new_reply))
}

spec fn is_saved_item(db: State, book_id: Text, slot: Slot, item: typesetting.Item) -> Bool {
  item.id == slot.id
    and identical(item.refers_to, slot.sharing.refers_to)
    and db.writings.row((book_id, slot.id)) is some(stored)
    and stored.read(private_rows.read_as(book_id)) is some(writing)
    and identical(item.writing, writing)
}

// A relative is never refused. They get the layout of just the items that they may see, as those
// are saved, in her order.
pub fn edition_has_the_visible_items(
  db: State,
  user: User,
  now: Now,
  visit: Visit,
) -> ProofOnly<Bool> fails nothing {
  proved require is_visit(db, user, visit)
  claim result

  Visit { book_id, book, relative } = visit
  ids = sharing.visible_ids(book.slots, Reader { id: relative.id, today: book.today(now) })
  slots = book.slots.filter(slot => ids.has(slot.id))
  items = access.pass_for(db, user, book_id, now).items(db) catch _ { return proof_only(false) }
  edition = editions.open(user, db, now, book_id) catch _ { return proof_only(false) }
  expected = typesetting.lay_out(items)
  proof_only(
    identical(edition.contents, expected)
      and items.size == slots.size
      and every i, item in items { is_saved_item(db, book_id, slots[i], item) },
  )
}

// The second condition is true of every Book, since no two relatives have the same id.
pub fn preview_is_their_edition(
  db: State,
  keeper: User,
  user: User,
  now: Now,
  visit: Visit,
) -> ProofOnly<Bool> fails nothing {
  proved require is_visit(db, user, visit) and keeper.id == visit.book_id
  proved require every other in visit.book.relatives {
    other.id != visit.relative.id or identical(other, visit.relative)
  }

  claim result

  preview = outcome(() => editions.preview(keeper, db, now, visit.relative.id, none))
  edition = outcome(() => editions.open(user, db, now, visit.book_id))
  proof_only(preview is :replied(shown) and edition is :replied(read) and identical(shown, read))
}

pub fn stranger_is_refused(db: State, user: User, now: Now, book_id: Text, book: Book) -> Bool
    fails nothing {
  proved require user.id != book_id and is_saved(db, book_id, book)
  proved require relative_of(db, user, book) is none
  claim result

  outcome(() => editions.open(user, db, now, book_id)) is :refused(_)
}
