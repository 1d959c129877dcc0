// Starting a scrapbook, and finding it again.
import calls
import tzdata
import server/backend { User }
import ../share/cover { Cover }
import ./access
import ./book { Book }
import ./state { State }

pub data Shelf { own: Cover? }

export query shelf(user: User, db: State) -> Shelf {
  Shelf { own: access.find_own_book(db, user)?.cover }
}

// `zone` is what the keeper's device says. If that's one that we don't know, the book uses UTC.
export mutation start(user: User, edit db: State, zone: Text, cover: Cover) {
  if db.books.has(user.id) { fail calls.invalid("You've already started a scrapbook.") }
  book = Book { cover, zone: if tzdata.load(zone) is none { "UTC" } else { zone } }
  db.put_book(user.id, book)
}
