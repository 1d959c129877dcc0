import server/scenarios { served_routes }
import ./main { play }

// Nothing else would notice if a new query were left out of `Query`, and so out of the proofs.
test "every export is in the proofs about replies, or is known to be left out" with scenarios {
  proved: List<Text> = [
    "account/my_name", "books/shelf", "editions/open", "bookmarks/list", "books/settings",
    "family/list", "items/outline", "items/one", "editions/preview", "bookmarks/set",
    "editions/last_written",
  ]

  // These write in the caller's own book or shelf, or read no book. privacy.tests compares their
  // replies.
  only_tested: List<Text> = [
    "books/start", "books/change_settings", "books/zone_names", "family/add", "family/update",
    "family/remove", "items/add", "items/update", "items/move", "items/delete", "invitations/send",
    "account/join", "account/sign_in", "account/change_password", "reset/send_link",
    "reset/set_password", "books/set_put_away", "chapters/add", "chapters/rename", "chapters/move",
    "chapters/delete", "items/move_together",
  ]

  play(() => {
    names =
      served_routes().filter_map(route => route.1.strip_prefix("/_calls/").map(it => Text(it)))
    expect names.filter(name => name.has('/')).sorted() == (proved + only_tested).sorted()
  })
}
