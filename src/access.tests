import calls { Seen }
import server/access_test { Customer }
import server/scenarios
import ../share/cover { Cover }
import ../share/sharing { Surprise }
import ./chapters
import ./family { Contact }
import ./helpers { add_chapter, add_relative, book_id, joined, march, rename_chapter, story, write }
import ./invitations
import ./items
import ./main { play }
import ./bookmarks
import ./books

// This fails if a user can see or change what's another's. It finds each export by itself.
test "each route keeps users apart" with scenarios {
  set_time_limit(5m)
  access_test.run(play, set_up_users, [
    :shared("/_calls/account/join"), :shared("/_calls/reset/*"),
    :shared("/_calls/books/zone_names"),
  ])
}

// This is called for each of two users, on one server.
fn set_up_users(name: Str) -> Customer {
  (user, signed_out) = (joined(name), joined("old-{name}"))
  expect signed_out.post("/_calls/sign_out", "").status() == 204
  user.send(Server.books.start("UTC", Cover { title: "{name}'s book" }))
  _ = user.send(Server.family.add(Contact { name: "{name}'s guest", email: none }))
  user.send(Server.family.remove(Seen.of(user.send(Server.family.list())[0])))
  niece = user.send(Server.family.add(Contact { name: "{name}'s niece", email: none }))
  stories = ["first", "second"].map(it => write(user, story("{name}'s {it} story")))
  _ = write(user, story("{name}'s letter", :chosen([niece]), refers_to: stories))
  chapter_ids = ["first", "second"].map(it => add_chapter(user, "{name}'s {it} chapter"))
  rename_chapter(user, chapter_ids[0], "{name}'s old chapter")
  user.send(Server.chapters.move(chapter_ids[1], chapter_ids[0]))
  _ = write(user, story("{name}'s recipe", chapter_id: chapter_ids[0]))
  user.send(Server.items.move_together(stories, chapter_ids[0], [niece]))
  user.send(Server.items.move(stories[1], stories[0], chapter_ids[0], [niece]))
  user.send(Server.bookmarks.set(stories[0], book_id(user), true))
  nephew_id = add_relative(user, "nephew-of-{name}")
  surprise = Surprise { kept_from: [niece, nephew_id], until: march(20) }
  _ = write(user, story("{name}'s card", :chosen([niece, nephew_id]), surprise: surprise))
  user.send(Server.invitations.send(nephew_id))
  nephew = joined("nephew-of-{name}")
  nephew.send(Server.books.set_put_away(book_id(user), true))
  Customer { people: [user, nephew], refused: [(signed_out, "/_calls/account/my_name")] }
}
