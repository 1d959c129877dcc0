// The server's routes.
import error
import server/backend
import server/http
import ./account
import ./account_mail
import ./bookmarks
import ./books
import ./chapters
import ./editions
import ./family
import ./invitations
import ./items
import ./pace
import ./reset
import ./state { database }

// Even a request that's refused is in memory for a while, at up to 14 times its size. So these
// limit what one account can hold there, as pace.stet limits what it can save. test/floods.py
// measures both.
pub fn config() -> http.Config {
  http.Config {
    max_body: 320_000,  // An edit has an item twice, and JSON may spell a character in 12 bytes.
    calls_per_tenant: 16,  // The page sends any further query again.
    max_connections: 1_000,  // A refused one is held for a moment, with its request.
    error_handler_headers: ["idempotency-key"],
  }
}

// A file's add_routes serves its queries and mutations.
pub fn add(edit router: backend.Router) {
  account.add_routes(edit router)
  bookmarks.add_routes(edit router)
  books.add_routes(edit router)
  chapters.add_routes(edit router)
  editions.add_routes(edit router)
  family.add_routes(edit router)
  invitations.add_routes(edit router)
  items.add_routes(edit router)
  reset.add_routes(edit router)
  backend.add_sign_out(edit router, database)
  router.background(() => account_mail.send_codes(database))
  router.background(() => account_mail.send_links(database))
  router.background(() => invitations.send_letters())
}

// Says who sent each request.
pub fn identify(request: backend.Credentials) -> backend.Identity {
  backend.identify(request, database.members())
}

// If a save is over one of the server's own limits on an account, it's refused in pace.stet's
// words. It's still a 429, for the page to try again. Signing in and the like have words of their
// own.
pub fn error_response(request: http.Request, e: error.Error) -> http.Response {
  is_mutation = (request.header("idempotency-key") catch _ { none }) is not none
  is_about_account = ["/_calls/account/", "/_calls/reset/"].any(it => request.path.starts_with(it))
  if e.status == 429 and is_mutation and not is_about_account {
    return backend.error_response(request, error.new(429, pace.too_quick))
  }

  backend.error_response(request, e)
}
