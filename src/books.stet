// Starting a scrapbook, changing its cover, and the shelf of those that someone may read or has put
// away.
import calls { Edit }
import tzdata
import server/backend { Now, User }
import ../share/cover { Cover }
import ./access
import ./account
import ./book { Book }
import ./state { State }

// A closed book.
pub data Front { key id: Text, cover: Cover, keeper_name: Text }

pub fn Front.new(db: State, id: Str, cover: Cover) -> Front {
  Front { id, cover, keeper_name: account.name_of(db, id) }
}

// Each book that someone may read, and doesn't keep, is in either `shared` or `put_away`.
pub data Shelf { own: Front?, shared: List<Front>, put_away: List<Front> }

export query shelf(user: User, db: State) -> Shelf {
  fronts = shared_fronts(db, user)
  Shelf {
    own: access.find_own_book(db, user).map(book => Front(db, user.id, book.cover)),
    shared: placed(db, user, fronts, is_put_away: false),
    put_away: placed(db, user, fronts, is_put_away: true),
  }
}

pub fn shared_fronts(db: State, user: User) -> List<Front> {
  access.shared_covers(db, user).map(((id, cover)) => Front(db, id, cover))
}

fn placed(db: State, user: User, fronts: [Front], is_put_away: Bool) -> List<Front> {
  claim identical(
    result,
    fronts.filter(front => (db.put_away.row((front.id, user.id)) is not none) == is_put_away),
  )

  fronts.filter(front => db.put_away.has((front.id, user.id)) == is_put_away)
}

export mutation set_put_away(
  user: User,
  edit db: State,
  now: Now,
  book_id: Text,
  is_put_away: Bool,
) {
  claim succeeds == (access.may_open(old db, user.id, book_id) and book_id != user.id)
  claim db.put_away.differs_only_at(old db.put_away, (book_id, user.id))
  claim identical(db, State { ..old db, put_away: db.put_away })
  claim if succeeds {
    (db.put_away.row((book_id, user.id)) is not none) == is_put_away
  }

  access.check_is_reader(db, user, book_id, now)
  key = (book_id, user.id)
  if is_put_away { db.put_away.put(key, now) } else { db.put_away.remove(key) }
}

// `zone` is what the keeper's device says. If that's one that we don't know, the book uses UTC.
export mutation start(user: User, edit db: State, now: Now, zone: Text, cover: Cover) {
  if db.books.has(user.id) { fail calls.invalid("You've already started a scrapbook.") }
  book = Book { cover, zone: if tzdata.load(zone) is none { "UTC" } else { zone } }
  db.put_book(user.id, book, now)
}

// `zone` is optional because the field that picks it can be cleared.
pub data Settings { cover: Cover, zone: Text? }

fn Settings.new(book: Book) -> Settings { Settings { cover: book.cover, zone: book.zone } }

export query settings(user: User, db: State) -> Settings { Settings(access.own_book(db, user)) }

export query zone_names(_user: User) -> List<Text> { tzdata.names() }

export mutation change_settings(
  user: User,
  edit db: State,
  now: Now,
  change: Edit<Settings>,
) -> Settings {
  var book = access.own_book(db, user)
  Settings { cover, zone } = change.over(Settings(book))
  book.cover = cover
  book.zone = zone else ""
  if tzdata.load(book.zone) is none { fail calls.invalid("Choose a time zone.", field: "zone") }
  db.put_book(user.id, book, now)
  Settings(book)
}
