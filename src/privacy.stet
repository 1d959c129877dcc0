// Proves that a hidden item, or a chapter that has nothing for someone, makes no difference to what
// the server tells them, for any saved data. None of this runs.
import time
import server/backend { Now, User }
import ../share/chapter
import ../share/sharing { Reader }
import ./access { Extract, Pass }
import ./book { day_in }
import ./bookmarks
import ./books
import ./editions
import ./items
import ./replies { outcome, Query, reply_to, try_bookmark }
import ./saved_rows { states_differ_only_in, relative_of, saved_book }
import ./state { State }

// What's saved before and after a keeper adds, edits, moves or deletes some items, a chapter or
// both.
pub data Change {
  before: State,
  after: State,
  book_id: Text,
  item_ids: List<Text>,
  chapter_id: Text?,
}

// Nothing else that's saved differs between the two.
spec fn Change.is_only_difference(self) -> Bool {
  states_differ_only_in(@before, @after, @book_id, @item_ids, @chapter_id)
}

spec fn Change.is_secret_from(self, user: User, now: Now) -> Bool {
  @is_only_difference() and @is_hidden(@before, user, now) and @is_hidden(@after, user, now)
}

// What isn't in the book counts as hidden, and so does everything for a stranger.
spec fn Change.is_hidden(self, db: State, user: User, now: Now) -> Bool {
  if user.id == @book_id { return false }
  book = saved_book(db, @book_id) else return true
  relative = relative_of(db, user.id, book) else return true
  reader = Reader { id: relative.id, today: day_in(book.zone, now) }
  (every id in @item_ids { not sharing.is_visible(book.slots, reader, id) })
    and not (@chapter_id is some(id) and chapter.is_seen(book.slots, reader, id))
}

// If the items and the chapter are hidden from the user both before and after, every query gives
// them exactly the same reply, or the same refusal.
pub fn hidden_change_leaves_no_trace(
  change: Change,
  user: User,
  now: Now,
  query: Query,
) -> ProofOnly<Bool> fails nothing {
  proved require change.is_secret_from(user, now)
  claim result

  match query {
    :shelf => _ = shelves_agree(change, user, now)
    :edition(book_id) => _ = editions_agree(change, user, now, book_id)
    :last_written(book_id) => _ = common_pass(change, user, now, book_id)
    :bookmarks(book_id) => _ = bookmarks_agree(change, user, now, book_id)
    :preview(relative_id, day) => _ = previews_agree(change, user, now, relative_id, day)
    else => _ = own_queries_agree(change, user, now, query)
  }

  old_reply = outcome(() => reply_to(change.before, user, now, query))
  new_reply = outcome(() => reply_to(change.after, user, now, query))
  prove identical(old_reply, new_reply) by { cases query }
  proof_only(identical(old_reply, new_reply))
}

// Nor can they find one of those items by trying to bookmark it, or any other.
pub fn bookmarking_finds_no_hidden_item(
  change: Change,
  user: User,
  now: Now,
  book_id: Text,
  item_id: Text,
  is_marked: Bool,
) -> ProofOnly<Bool> fails nothing {
  proved require change.is_secret_from(user, now)
  claim result

  _ = common_pass(change, user, now, book_id)
  old_reply = outcome(() => try_bookmark(change.before, user, now, book_id, item_id, is_marked))
  new_reply = outcome(() => try_bookmark(change.after, user, now, book_id, item_id, is_marked))
  proof_only(identical(old_reply, new_reply))
}

// ## The steps

// The user has the same pass to any book before and after, or none. It doesn't have the secret.
fn common_pass(change: Change, user: User, now: Now, book_id: Text) -> Pass? fails nothing {
  proved require change.is_secret_from(user, now)
  claim access.may_open(change.before, user.id, book_id) == (result is not none)
  claim access.may_open(change.after, user.id, book_id) == (result is not none)
  claim if result is some(pass) {
    access.pass_for(change.before, user, book_id, now) returns first
      and identical(first, pass)
      and access.pass_for(change.after, user, book_id, now) returns second
      and identical(second, pass)
      and change.is_outside(pass.book_id(), pass.extract)
      and pass.book_id() == book_id
  }

  proof same_access(change, user, now, book_id)
  first = access.pass_for(change.before, user, book_id, now) catch _ { return none }
  second = access.pass_for(change.after, user, book_id, now) catch _ { return none }
  proof same_extract(change, user, now, book_id, first.extract, second.extract)
  first
}

spec fn Change.is_outside(self, book_id: Text, extract: Extract) -> Bool {
  book_id != @book_id or every slot in extract.slots { not @item_ids.has(slot.id) }
}

proof fn same_access(change: Change, user: User, now: Now, book_id: Text) {
  require change.is_secret_from(user, now)
  claim access.may_open(change.before, user.id, book_id)
    == access.may_open(change.after, user.id, book_id)
}

proof fn same_extract(
  change: Change,
  user: User,
  now: Now,
  book_id: Text,
  first: Extract,
  second: Extract,
) {
  require change.is_secret_from(user, now)
  require access.is_extract(change.before, user.id, book_id, now, first)
  require access.is_extract(change.after, user.id, book_id, now, second)
  claim identical(first, second) and change.is_outside(book_id, first)

  if book_id == change.book_id
      and saved_book(change.before, book_id) is some(was)
      and saved_book(change.after, book_id) is some(edited)
      and relative_of(change.before, user.id, was) is some(relative) {
    spec reader = Reader { id: relative.id, today: day_in(was.zone, now) }
    prove identical(relative_of(change.after, user.id, edited), some(relative))
    prove access.is_extract_for(was, relative, reader.today, first)
    prove access.is_extract_for(edited, relative, reader.today, second)
    prove every id in change.item_ids { not sharing.is_visible(was.slots, reader, id) }
    prove every id in change.item_ids { not sharing.is_visible(edited.slots, reader, id) }
    prove every slot in first.slots {
      change.chapter_id is none or slot.chapter_id != change.chapter_id
    }

    sharing.hidden_items_change_nothing(was.slots, edited.slots, change.item_ids, reader)
    sharing.filters_agree(
      was.chapters,
      edited.chapters,
      other => other.id != change.chapter_id,
      other => access.has_any_of(first.slots, other),
    )
  }
}

fn items_agree(change: Change, pass: Pass) {
  proved require change.is_only_difference()
  proved require change.is_outside(pass.book_id(), pass.extract)
  claim identical(pass.items(change.before), pass.items(change.after))

  (first, second) = (pass.items(change.before), pass.items(change.after))
  prove every i in 0..first.size { identical(first[i], second[i]) }
}

fn covers_agree(change: Change, user: User, now: Now) {
  proved require change.is_secret_from(user, now)
  claim identical(
    access.shared_covers(change.before, user),
    access.shared_covers(change.after, user),
  )

  account = change.before.accounts.get(user.id) else return
  old_ids = access.ids_shared_with(change.before, account.email)
  new_ids = access.ids_shared_with(change.after, account.email)
  prove every id: Text { old_ids.has(id) == new_ids.has(id) }
  proof same_members_sorted(old_ids, new_ids, (a, b) => a < b)
  first = access.shared_covers(change.before, user)
  second = access.shared_covers(change.after, user)
  prove first.size == second.size
  prove every i in 0..first.size { identical(first[i], second[i]) }
}

fn shelves_agree(change: Change, user: User, now: Now) -> ProofOnly<Bool> fails nothing {
  proved require change.is_secret_from(user, now)
  claim result

  covers_agree(change, user, now)
  old_reply = outcome(() => books.shelf(user, change.before))
  new_reply = outcome(() => books.shelf(user, change.after))
  proof_only(identical(old_reply, new_reply))
}

// These queries read only the user's account and their own book, which haven't changed.
fn own_queries_agree(change: Change, user: User, now: Now, query: Query) -> ProofOnly<Bool>
    fails nothing {
  proved require change.is_secret_from(user, now)
  proved require query is :my_name | :settings | :family | :outline | :item(_)
  claim result

  if query is :outline {
    old_outline = outcome(() => items.outline(user, change.before, now))
    new_outline = outcome(() => items.outline(user, change.after, now))
    prove identical(old_outline, new_outline)
  }

  old_reply = outcome(() => reply_to(change.before, user, now, query))
  new_reply = outcome(() => reply_to(change.after, user, now, query))
  prove identical(old_reply, new_reply) by { cases query }
  proof_only(identical(old_reply, new_reply))
}

fn editions_agree(change: Change, user: User, now: Now, book_id: Text) -> ProofOnly<Bool>
    fails nothing {
  proved require change.is_secret_from(user, now)
  claim result

  if common_pass(change, user, now, book_id) is some(pass) { items_agree(change, pass) }
  old_reply = outcome(() => editions.open(user, change.before, now, book_id))
  new_reply = outcome(() => editions.open(user, change.after, now, book_id))
  proof_only(identical(old_reply, new_reply))
}

fn bookmarks_agree(change: Change, user: User, now: Now, book_id: Text) -> ProofOnly<Bool>
    fails nothing {
  proved require change.is_secret_from(user, now)
  claim result

  if common_pass(change, user, now, book_id) is some(pass) {
    ids = pass.item_ids()
    proof filter_same(
      ids,
      id => change.before.bookmarks.row((book_id, id, user.id)) is not none,
      id => change.after.bookmarks.row((book_id, id, user.id)) is not none,
    )
  }

  old_reply = outcome(() => bookmarks.list(user, change.before, now, book_id))
  new_reply = outcome(() => bookmarks.list(user, change.after, now, book_id))
  proof_only(identical(old_reply, new_reply))
}

// A preview is of the user's own book, which isn't the one that changed.
fn previews_agree(
  change: Change,
  user: User,
  now: Now,
  relative_id: Text,
  day: time.Date?,
) -> ProofOnly<Bool> fails nothing {
  proved require change.is_secret_from(user, now)
  claim result

  first = outcome(() => access.preview_pass(change.before, user, relative_id, now, day))
  second = outcome(() => access.preview_pass(change.after, user, relative_id, now, day))
  prove identical(first, second)
  if first is :replied(pass) { items_agree(change, pass) }
  old_reply = outcome(() => editions.preview(user, change.before, now, relative_id, day))
  new_reply = outcome(() => editions.preview(user, change.after, now, relative_id, day))
  proof_only(identical(old_reply, new_reply))
}
