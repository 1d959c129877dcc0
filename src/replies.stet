// Every query that reads the store, as one function, so that a proof can cover them all. Add a case
// for each new one. None of this runs.
import time
import server/backend { Now, User }
import ./account
import ./bookmarks
import ./books { Settings, Shelf }
import ./editions { Edition }
import ./family { Member }
import ./items { Item, Outline }
import ./state { State }

pub type Query =
  | my_name
  | shelf
  | edition(book_id: Text)
  | last_written(book_id: Text)
  | bookmarks(book_id: Text)
  | settings
  | family
  | outline
  | item(id: Text)
  | preview(relative_id: Text, day: time.Date?)

pub type Reply =
  | name(Text)
  | shelf(Shelf)
  | edition(Edition)
  | last_written(time.Date?)
  | bookmarks(List<Text>)
  | settings(Settings)
  | family(List<Member>)
  | outline(Outline)
  | item(Item)

// A refusal can give a secret away too, so the proofs compare those.
pub type Outcome<T, E> = replied(T) | refused(E)

pub fn outcome<T, E>(call: fn() -> T fails E) -> Outcome<T, E> {
  :replied(call() catch refusal { return :refused(refusal) })
}

pub fn reply_to(db: State, user: User, now: Now, query: Query) -> Reply {
  match query {
    :my_name => :name(account.my_name(user, db))
    :shelf => :shelf(books.shelf(user, db))
    :edition(book_id) => :edition(editions.open(user, db, now, book_id))
    :last_written(book_id) => :last_written(editions.last_written(user, db, now, book_id))
    :bookmarks(book_id) => :bookmarks(bookmarks.list(user, db, now, book_id))
    :settings => :settings(books.settings(user, db))
    :family => :family(family.list(user, db))
    :outline => :outline(items.outline(user, db, now))
    :item(id) => :item(items.one(user, db, id))
    :preview(relative_id, day) => :edition(editions.preview(user, db, now, relative_id, day))
  }
}

// The two mutations that a reader can make with another's book. Only their replies matter here.
pub fn try_bookmark(
  db: State,
  user: User,
  now: Now,
  book_id: Text,
  item_id: Text,
  is_marked: Bool,
) {
  var draft = copy db

  // allow(lost-edit): it's a dry run.
  bookmarks.set(user, edit draft, now, item_id, book_id, is_marked)
}

pub fn try_put_away(db: State, user: User, now: Now, book_id: Text, is_put_away: Bool) {
  var draft = copy db

  // allow(lost-edit): it's a dry run.
  books.set_put_away(user, edit draft, now, book_id, is_put_away)
}
