// Proves what's in an edition, of the very queries that the page calls, for any saved data. None of
// this runs.
import time
import server/backend { Now, User }
import ../share/sharing { Reader, Slot }
import ../share/surprises
import ./access
import ./book { Book, is_in_order, Relative, stay_in_order }
import ./bookmarks
import ./editions
import ./replies { outcome, try_bookmark, try_put_away }
import ./saved_rows { relative_of, saved_book }
import ./state { State }
import ./typesetting

// One visit to a book, by someone other than its keeper.
pub data Visit { book_id: Text, book: Book, relative: Relative }

spec fn is_visit(db: State, user: User, visit: Visit) -> Bool {
  user.id != visit.book_id
    and identical(saved_book(db, visit.book_id), some(visit.book))
    and identical(relative_of(db, user.id, visit.book), some(visit.relative))
}

spec fn have_their_chapters(book: Book, slots: [Slot], items: [typesetting.Item]) -> Bool {
  items.size == slots.size and every i, item in items {
    item.chapter?.id == slots[i].chapter_id
      and (item.chapter is not some(own) or book.chapters.has(own))
  }
}

// A relative is never refused. They get the layout of just the items that they may see, as those
// are saved, in her order and under their own chapters. Its date is the latest of theirs.
pub fn edition_has_the_visible_items(
  db: State,
  user: User,
  now: Now,
  visit: Visit,
) -> ProofOnly<Bool> fails nothing {
  proved require is_visit(db, user, visit)
  claim result

  Visit { book_id, book, relative } = visit
  reader = Reader { id: relative.id, today: book.today(now) }
  slots = sharing.visible(book.slots, reader)
  items = access.pass_for(db, user, book_id, now).items(db) catch _ { return proof_only(false) }
  edition = editions.open(user, db, now, book_id) catch _ { return proof_only(false) }
  expected = typesetting.lay_out(items)
  proof book.has_its_chapters_in_order()
  proof stay_in_order(
    book.chapters,
    book.slots,
    slot => sharing.is_visible(book.slots, reader, slot.id),
  )
  prove is_in_order(book.chapters, slots)
  prove have_their_chapters(book, slots, items)
  proof_only(
    identical(edition.contents, expected)
      and access.is_last_day(slots, edition.last_written)
      and is_in_order(book.chapters, slots)
      and have_their_chapters(book, slots, items)
      and items.size == slots.size
      and every i, item in items { access.is_saved_item(db, book_id, slots[i], item) },
  )
}

// The keeper's own copy has every item.
pub fn own_copy_has_everything(db: State, keeper: User, now: Now, book: Book) -> ProofOnly<Bool>
    fails nothing {
  proved require identical(saved_book(db, keeper.id), some(book))
  claim result

  items = access.pass_for(db, keeper, keeper.id, now).items(db) catch _ { return proof_only(false) }
  edition = editions.open(keeper, db, now, keeper.id) catch _ { return proof_only(false) }
  expected = typesetting.lay_out(items)
  proof book.has_its_chapters_in_order()
  proof_only(
    identical(edition.contents, expected)
      and access.is_last_day(book.slots, edition.last_written)
      and is_in_order(book.chapters, book.slots)
      and have_their_chapters(book, book.slots, items)
      and items.size == book.slots.size
      and every i, item in items { access.is_saved_item(db, keeper.id, book.slots[i], item) },
  )
}

// Anyone's shelf and title page are sent the same date, or both none, or both are refused.
pub fn shelf_has_the_title_pages_date(
  db: State,
  user: User,
  now: Now,
  book_id: Text,
) -> ProofOnly<Bool> fails nothing {
  claim result

  shelved = outcome(() => editions.last_written(user, db, now, book_id))
  opened = outcome(() => editions.open(user, db, now, book_id).last_written)
  proof_only(identical(shelved, opened))
}

// A preview that she makes `now` is the edition that the relative gets `then`, if that's on the day
// that she named, or today if she named none, and the book hasn't changed.
pub fn preview_is_their_edition(
  db: State,
  keeper: User,
  user: User,
  now: Now,
  day: time.Date?,
  then: Now,
  visit: Visit,
) -> ProofOnly<Bool> fails nothing {
  proved require is_visit(db, user, visit) and keeper.id == visit.book_id
  claim result

  Visit { book_id, book, relative } = visit
  if book.today(then) != (day else book.today(now)) { return proof_only(true) }
  proof book.has_one_relative_with_id(relative)
  borrowed = access.preview_pass(db, keeper, relative.id, now, day) catch _ {
    return proof_only(false)
  }

  own = access.pass_for(db, user, book_id, then) catch _ { return proof_only(false) }
  prove identical(borrowed, own)

  preview = outcome(() => editions.preview(keeper, db, now, relative.id, day))
  edition = outcome(() => editions.open(user, db, then, book_id))
  proof_only(preview is :replied(shown) and edition is :replied(read) and identical(shown, read))
}

// She's warned that a dated surprise won't reach a relative exactly when their preview of that day
// lacks it.
pub fn warning_matches_preview(
  db: State,
  keeper: User,
  now: Now,
  book: Book,
  at: Size,
  slot: Slot,
) -> ProofOnly<Bool> fails nothing {
  proved require identical(saved_book(db, keeper.id), some(book))
  proved require at < book.relatives.size and book.slots.has(slot)
  claim result

  (relative, today) = (book.relatives[at], book.today(now))
  surprise = slot.sharing.surprise else return proof_only(true)
  day = surprise.until else return proof_only(true)
  if not surprise.kept_from.has(relative.id) or day <= today { return proof_only(true) }

  proof book.has_one_relative_with_id(relative)
  prove book.slots.map(it => it.id).all_distinct(id => id)
  prove surprises.is_book(book.slots)
  missed = surprises.obstacles(book.slots, book.relatives.map(it => it.id), today)[at]
  prove missed.has(slot.id)
    != sharing.is_visible(book.slots, Reader { id: relative.id, today: day }, slot.id)
  pass = access.preview_pass(db, keeper, relative.id, now, day) catch _ { return proof_only(false) }
  prove missed.has(slot.id) != any shown in pass.extract.slots { shown.id == slot.id }
  preview = editions.preview(keeper, db, now, relative.id, day) catch _ { return proof_only(false) }
  prove preview.contents.index.size == pass.extract.slots.size
  prove every i, shown in pass.extract.slots { preview.contents.index[i].id == shown.id }
  proof_only(missed.has(slot.id) != preview.contents.lists(slot.id))
}

// Someone who isn't the keeper or a relative is refused just as if the server had no books at all.
pub fn stranger_learns_nothing(
  db: State,
  user: User,
  now: Now,
  book_id: Text,
  item_id: Text,
  is_marked: Bool,
  is_put_away: Bool,
) -> ProofOnly<Bool> fails nothing {
  proved require user.id != book_id
  proved require saved_book(db, book_id) is not some(book) or relative_of(db, user.id, book) is none
  claim result

  empty = State {}
  opening = outcome(() => editions.open(user, db, now, book_id))
  opening_none = outcome(() => editions.open(user, empty, now, book_id))
  dating = outcome(() => editions.last_written(user, db, now, book_id))
  dating_none = outcome(() => editions.last_written(user, empty, now, book_id))
  listing = outcome(() => bookmarks.list(user, db, now, book_id))
  listing_none = outcome(() => bookmarks.list(user, empty, now, book_id))
  marking = outcome(() => try_bookmark(db, user, now, book_id, item_id, is_marked))
  marking_none = outcome(() => try_bookmark(empty, user, now, book_id, item_id, is_marked))
  putting = outcome(() => try_put_away(db, user, now, book_id, is_put_away))
  putting_none = outcome(() => try_put_away(empty, user, now, book_id, is_put_away))
  proof_only(
    opening is :refused(_)
      and identical(
        (opening, dating, listing, marking, putting),
        (opening_none, dating_none, listing_none, marking_none, putting_none),
      ),
  )
}
