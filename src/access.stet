// Who may see and do what. Books are private rows, and only the functions here can look inside one,
// so queries and mutations don't test the user themselves.
import calls
import server/backend { User }
import server/private_rows
import ./book { Book }
import ./state { State }

// The book that this user keeps, if they've started one.
pub fn find_own_book(db: State, user: User) -> Book? {
  claim if result is not none { db.books.row(user.id)?.owner == user.id }

  stored = try db.books.get(user.id)
  stored.read(private_rows.read_as(user.id))
}

pub fn own_book(db: State, user: User) -> Book {
  find_own_book(db, user) else fail calls.not_found("You haven't started a scrapbook yet.")
}
