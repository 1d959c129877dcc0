// Who may see and do what. Books are private rows, and only the functions here can look inside one,
// so queries and mutations don't test the user themselves.
import calls
import server/backend { User }
import server/private_rows { Private }
import ../share/writing { Writing }
import ./book { Book }
import ./state { State }

// Returns none if the row is someone else's.
pub fn own<T>(user: User, stored: Private<T>) -> read T? {
  from stored

  claim if result is not none { stored.owner == user.id }

  stored.read(private_rows.read_as(user.id))
}

// The book that this user keeps, if they've started one.
pub fn find_own_book(db: State, user: User) -> Book? {
  stored = try db.books.get(user.id)
  own(user, stored)
}

pub fn own_book(db: State, user: User) -> Book {
  find_own_book(db, user) else fail calls.not_found("You haven't started a scrapbook yet.")
}

pub fn own_writing(db: State, user: User, item_id: Str) -> Writing {
  stored = db.writings.get((user.id, item_id)) else fail calls.not_found()
  own(user, stored) else fail calls.not_found()
}
