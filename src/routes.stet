// The server's routes.
import server/backend
import server/http
import ./account
import ./account_mail
import ./bookmarks
import ./books
import ./chapters
import ./editions
import ./family
import ./invitations
import ./items
import ./reset
import ./state { database }

pub fn config() -> http.Config { http.Config {} }

// A file's add_routes serves its queries and mutations.
pub fn add(edit router: backend.Router) {
  account.add_routes(edit router)
  bookmarks.add_routes(edit router)
  books.add_routes(edit router)
  chapters.add_routes(edit router)
  editions.add_routes(edit router)
  family.add_routes(edit router)
  invitations.add_routes(edit router)
  items.add_routes(edit router)
  reset.add_routes(edit router)
  backend.add_sign_out(edit router, database)
  router.background(() => account_mail.send_codes(database))
  router.background(() => account_mail.send_links(database))
  router.background(() => invitations.send_letters())
}

// Says who sent each request.
pub fn identify(request: backend.Credentials) -> backend.Identity {
  backend.identify(request, database.members())
}
