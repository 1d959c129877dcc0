// A book as one person reads it.
import time
import server/backend { Now, User }
import ../share/contents { Contents }
import ./access { Pass }
import ./books { Front }
import ./state { State }
import ./typesetting

// `reader_name` is none in the keeper's own copy, which has everything.
pub data Edition { front: Front, reader_name: Text?, last_written: time.Date?, contents: Contents }

export query open(user: User, db: State, now: Now, book_id: Text) -> Edition {
  claim if succeeds { result.contents.has_full_index() }

  make_edition(db, access.pass_for(db, user, book_id, now))
}

// The date on their title page, for their shelf. It's apart from the shelf's own query, which every
// screen follows, since hidden items add a little time for each book.
export query last_written(user: User, db: State, now: Now, book_id: Text) -> time.Date? {
  access.pass_for(db, user, book_id, now).last_written()
}

// What one of the keeper's relatives would get today, or on another day.
export query preview(
  user: User,
  db: State,
  now: Now,
  relative_id: Text,
  day: time.Date?,
) -> Edition {
  claim if succeeds { result.contents.has_full_index() }

  make_edition(db, access.preview_pass(db, user, relative_id, now, day))
}

fn make_edition(db: State, pass: Pass) -> Edition {
  Edition {
    front: Front(db, pass.book_id(), pass.extract.cover),
    reader_name: pass.extract.reader_name,
    last_written: pass.last_written(),
    contents: typesetting.lay_out(pass.items(db)),
  }
}
