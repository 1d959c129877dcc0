// Proves that putting a book away only changes its reader's shelf. None of this runs.
import server/backend { Now, User }
import ./access
import ./books { Front }
import ./replies { outcome, Query, reply_to }
import ./state { State }

// Whatever other people have put away, every query gives this user the same reply. They may be the
// keeper. What they've put away themselves changes only their shelf.
pub fn putting_away_leaves_no_trace(
  before: State,
  after: State,
  user: User,
  now: Now,
  query: Query,
) -> ProofOnly<Bool> fails nothing {
  proved require identical(after, State { ..before, put_away: after.put_away })
  proved require query is not :shelf or every book_id: Text {
    after.put_away.row((book_id, user.id)) == before.put_away.row((book_id, user.id))
  }

  claim result

  if query is :shelf {
    fronts = books.shared_fronts(before, user)
    later_fronts = books.shared_fronts(after, user)
    prove identical(fronts, later_fronts)
    proof same_place(before, after, user, fronts, true)
    proof same_place(before, after, user, fronts, false)
  }

  old_reply = outcome(() => reply_to(before, user, now, query))
  new_reply = outcome(() => reply_to(after, user, now, query))
  prove identical(old_reply, new_reply) by { cases query }
  proof_only(identical(old_reply, new_reply))
}

proof fn same_place(before: State, after: State, user: User, fronts: [Front], is_put_away: Bool) {
  require every book_id: Text {
    after.put_away.row((book_id, user.id)) == before.put_away.row((book_id, user.id))
  }

  claim identical(
    fronts.filter(front => (before.put_away.row((front.id, user.id)) is not none) == is_put_away),
    fronts.filter(front => (after.put_away.row((front.id, user.id)) is not none) == is_put_away),
  )

  filter_same(
    fronts,
    front => (before.put_away.row((front.id, user.id)) is not none) == is_put_away,
    front => (after.put_away.row((front.id, user.id)) is not none) == is_put_away,
  )
}
