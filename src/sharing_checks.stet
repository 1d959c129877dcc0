// Refuses a choice of readers or of a chapter that's out of date, or that wouldn't hide what the
// keeper meant it to.
import calls
import time
import ../share/chapter
import ../share/sharing { Reader, Slot, Surprise }
import ./book { are_distinct, Book, most_references }

// `slot` is what's about to be saved in `book`.
pub fn check(book: Book, slot: Slot, today: time.Date) {
  if slot.sharing.audience is :chosen(ids) {
    check_relatives(book, ids, if_empty: "Tick the relatives who may read this.")
  }

  if slot.sharing.surprise is some(surprise) {
    check_relatives(
      book,
      surprise.kept_from,
      if_empty: "Tick the relatives who this is a surprise for.",
    )
    saved = book.slots.first_where(other => other.id == slot.id)?.sharing.surprise
    if promises_more(surprise, saved) { check_is_ahead(surprise, today) }
  }

  check_references(book, slot)
  if slot.chapter_id is some(id) and not book.chapters.any(it => it.id == id) {
    fail calls.invalid("The chapter that you chose has been deleted. Choose another, or none.")
  }
}

// Refuses to move items where they'd show a chapter to a relative whose id isn't in `agreed`. The
// page asks her first, but it may be out of date.
pub fn check_move(book: Book, ids: [Text], chapter_id: Text?, agreed: [Text], today: time.Date) {
  claim succeeds == every relative in book.relatives {
    agreed.has(relative.id)
      or chapter_id is not some(id)
      or not chapter.is_news(book.slots, Reader { id: relative.id, today }, ids, id)
  }

  target = chapter_id else return
  if book.slots.all(slot => slot.chapter_id == target or not ids.has(slot.id)) { return }
  for done, relative in book.relatives {
    invariant every other in book.relatives[..done] {
      agreed.has(other.id)
        or not chapter.is_news(book.slots, Reader { id: other.id, today }, ids, target)
    }

    if agreed.has(relative.id) { continue }
    visible_ids = sharing.visible_ids(book.slots, Reader { id: relative.id, today })
    if chapter.would_show(book.slots, visible_ids, ids, target) {
      fail calls.invalid(
        "Nothing has moved, since that would now show the chapter to {relative.name}. Try again if you mean to."
      )
    }
  }
}

fn check_relatives(book: Book, ids: [Text], if_empty: Str) {
  if ids.is_empty() { fail calls.invalid(if_empty) }
  if not are_distinct(ids) { fail calls.invalid("A relative is ticked twice.") }
  if not ids.all(id => book.has_relative(id)) {
    fail calls.invalid("A relative who you ticked has been removed from your book.")
  }
}

// Unticking someone doesn't, so she can still do that once the surprise has opened.
fn promises_more(surprise: Surprise, saved: Surprise?) -> Bool {
  was = saved else return true
  surprise.until != was.until or not surprise.kept_from.all(id => was.kept_from.has(id))
}

// A slip in the year would give the surprise away at once.
fn check_is_ahead(surprise: Surprise, today: time.Date) {
  if surprise.until is some(day) and day <= today {
    fail calls.invalid(
      "That day has already come, so this wouldn't be a surprise. Choose a later one."
    )
  }
}

fn check_references(book: Book, slot: Slot) {
  targets = slot.sharing.refers_to
  if targets.size > most_references {
    fail calls.invalid("An item can refer to up to {most_references} others.")
  }

  if targets.has(slot.id) { fail calls.invalid("An item can't refer to itself.") }
  if not are_distinct(targets) { fail calls.invalid("This refers to the same item twice.") }
  if not targets.all(id => book.slots.any(other => other.id == id)) {
    fail calls.invalid("An item that this refers to has been deleted.")
  }
}
