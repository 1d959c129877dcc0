// A reader's bookmarks. Each is on an item, so it stays right when the pages move.
import calls
import server/backend { Now, User }
import ./access
import ./state { State }

// The ids of the marked items that are in the reader's edition today.
export query list(user: User, db: State, now: Now, book_id: Text) -> List<Text> {
  marked(db, user, book_id, access.pass_for(db, user, book_id, now).item_ids())
}

fn marked(db: State, user: User, book_id: Text, ids: [Text]) -> List<Text> {
  claim identical(result, ids.filter(id => db.bookmarks.row((book_id, id, user.id)) is not none))

  ids.filter(id => db.bookmarks.has((book_id, id, user.id)))
}

export mutation set(
  user: User,
  edit db: State,
  now: Now,
  item_id: Text,
  book_id: Text,
  is_marked: Bool,
) {
  claim db.bookmarks.differs_only_at(old db.bookmarks, (book_id, item_id, user.id))
  claim identical(db, State { ..old db, bookmarks: db.bookmarks })
  claim if succeeds {
    (db.bookmarks.row((book_id, item_id, user.id)) is not none) == is_marked
  }

  // A hidden item gets the same answer as one that was never written.
  if not access.pass_for(db, user, book_id, now).item_ids().has(item_id) {
    fail calls.not_found("That item isn't in this book.")
  }

  key = (book_id, item_id, user.id)
  if is_marked { db.bookmarks.put(key, now) } else { db.bookmarks.remove(key) }
}
