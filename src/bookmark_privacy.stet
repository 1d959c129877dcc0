// Proves that bookmarks are their reader's alone. None of this runs.
import server/backend { Now, User }
import ./access
import ./replies { outcome, Query, reply_to }
import ./state { State }

// Whatever bookmarks other people have, every query gives this user the same reply. They may be the
// keeper.
pub fn others_bookmarks_leave_no_trace(
  before: State,
  after: State,
  user: User,
  now: Now,
  query: Query,
) -> ProofOnly<Bool> fails nothing {
  proved require identical(after, State { ..before, bookmarks: after.bookmarks })
  proved require every key: (Text, Text, Text) {
    key.2 != user.id or after.bookmarks.row(key) == before.bookmarks.row(key)
  }

  claim result

  if query is :bookmarks(book_id)
      and outcome(() => access.pass_for(before, user, book_id, now)) is :replied(pass) {
    ids = pass.item_ids()
    proof filter_same(
      ids,
      id => before.bookmarks.row((book_id, id, user.id)) is not none,
      id => after.bookmarks.row((book_id, id, user.id)) is not none,
    )
  }

  old_reply = outcome(() => reply_to(before, user, now, query))
  new_reply = outcome(() => reply_to(after, user, now, query))
  prove identical(old_reply, new_reply) by { cases query }
  proof_only(identical(old_reply, new_reply))
}
