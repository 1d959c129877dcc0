// Each scene is played twice, with a secret and without it. The outsiders then make every call that
// there is, and the test fails if any reply differs by a byte.
import calls { Edit, Seen }
import server/scenarios { anonymous, checkpoint, move_clock, TestClient }
import server/two_worlds
import ../share/chapter { Chapter }
import ../share/sharing { Surprise }
import ./bookmarks
import ./books
import ./chapters { Naming }
import ./editions
import ./helpers {
  add_chapter, add_relative, book_id, chapters_in, edition, joined, keeper, mailed_code, march,
  story, titles, write,
}
import ./invitations
import ./items
import ./main { play }
import ./reset

with scenarios

const long_text = "This goes on for pages. ".repeat(200)

// Gives the secret a later date than what Tom can read. The day's first save mustn't be the secret,
// or the two worlds draw different random numbers for the next session's cookie.
fn begin_next_day(rose: TestClient) {
  move_clock(24h)
  _ = add_relative(rose, "Walter")
}

test "Tom can't tell that a hidden item was added, even from the ids of later ones" {
  set_time_limit(5m)
  way = each(0..3)
  two_worlds.run(play, worlds => {
    (rose, tom) = (keeper(), joined("Tom"))
    (tom_id, maya_id) = (add_relative(rose, "Tom"), add_relative(rose, "Maya"))
    (cake, diary) = (write(rose, story("Cake")), write(rose, story("Diary", :keeper_only)))
    surprise = Surprise { kept_from: [tom_id], until: march(20) }
    secret = match way {
      0 => story("Ring", :chosen([maya_id]), refers_to: [cake], body: long_text)
      1 => story("Party", surprise: surprise, body: long_text)
      else => story("Hint", refers_to: [diary], body: long_text)
    }

    begin_next_day(rose)
    _ = worlds.secretly(
      owner: rose,
      outsiders: [tom, anonymous()],
      () => rose.post_call(Server.items.add(secret)),
    )
    expect tom.send(Server.editions.last_written(book_id(rose))) == march(1)
    _ = write(rose, story("Orchard"))
    expect titles(edition(tom, book_id(rose))) == ["Cake", "Orchard"]
  })
}

test "Tom can't tell that a hidden item was edited, moved or deleted" {
  set_time_limit(5m)
  way = each(0..3)
  two_worlds.run(play, worlds => {
    (rose, tom) = (keeper(), joined("Tom"))
    _ = add_relative(rose, "Tom")
    cake = write(rose, story("Cake"))
    diary = rose.send(Server.items.one(write(rose, story("Diary", :keeper_only))))
    longer = story("Journal", :keeper_only, refers_to: [cake], body: long_text)
    _ = write(rose, story("Orchard"))
    begin_next_day(rose)
    _ = worlds.secretly(owner: rose, outsiders: [tom, anonymous()], () => match way {
      0 => rose.post_call(Server.items.update(diary.id, Edit.of(diary.details, longer)))
      1 => rose.post_call(Server.items.move(diary.id, cake))
      else => rose.post_call(Server.items.delete(Seen.of(diary)))
    })

    expect titles(edition(tom, book_id(rose))) == ["Cake", "Orchard"]
  })
}

test "Tom can't tell what's done with a chapter that has nothing for him, or with a hidden item's" {
  set_time_limit(10m)
  way = each(0..6)
  two_worlds.run(play, worlds => {
    (rose, tom) = (keeper(), joined("Tom"))
    _ = add_relative(rose, "Tom")
    [kitchen, party, empty] =
      ["Kitchen", "Party", "Empty"].map(it => add_chapter(rose, it)) else never
    cake = write(rose, story("Cake", chapter_id: kitchen))
    plans = write(rose, story("Plans", :keeper_only, chapter_id: party))
    renaming = Edit.of(Naming { title: "Party" }, Naming { title: "Tom's party" })
    _ = worlds.secretly(owner: rose, outsiders: [tom, anonymous()], () => match way {
      0 => rose.post_call(Server.chapters.add(Naming { title: "Surprise" }))
      1 => rose.post_call(Server.chapters.rename(party, renaming))
      2 => rose.post_call(Server.chapters.move(party, kitchen))
      3 => rose.post_call(Server.chapters.delete(Seen.of(Chapter { id: empty, title: "Empty" })))
      4 => rose.post_call(Server.items.move(plans, cake, kitchen))
      else => rose.post_call(Server.items.move_together([plans], empty))
    })

    _ = tom.post_call(Server.chapters.delete(Seen.of(Chapter { id: empty, title: "Empty" })))
    _ = write(rose, story("Orchard", chapter_id: add_chapter(rose, "Garden")))
    expect chapters_in(edition(tom, book_id(rose))) == ["1. Kitchen, page 1", "2. Garden, page 2"]
  })
}

test "Tom can't tell who else may read an item" {
  set_time_limit(5m)
  two_worlds.run(play, worlds => {
    (rose, tom) = (keeper(), joined("Tom"))
    (tom_id, _) = (add_relative(rose, "Tom"), add_relative(rose, "Maya"))
    _ = worlds.secretly_either(
      owner: rose,
      outsiders: [tom],
      () => rose.post_call(Server.items.add(story("Letter"))),
      () => rose.post_call(Server.items.add(story("Letter", :chosen([tom_id])))),
    )

    expect titles(edition(tom, book_id(rose))) == ["Letter"]
  })
}

test "nobody else can tell what Tom has bookmarked" {
  set_time_limit(5m)
  two_worlds.run(play, worlds => {
    (rose, tom, maya) = (keeper(), joined("Tom"), joined("Maya"))
    (_, _, book) = (add_relative(rose, "Tom"), add_relative(rose, "Maya"), book_id(rose))
    marking = Server.bookmarks.set(write(rose, story("Cake")), book, true)
    _ = worlds.secretly(owner: tom, outsiders: [rose, maya], () => tom.post_call(marking))
  })
}

test "nobody else can tell that Tom has put the book away, even by inviting him" {
  set_time_limit(5m)
  two_worlds.run(play, worlds => {
    (rose, tom, maya) = (keeper(), joined("Tom"), joined("Maya"))
    (tom_id, _, book) = (add_relative(rose, "Tom"), add_relative(rose, "Maya"), book_id(rose))
    _ = write(rose, story("Cake"))
    putting_away = Server.books.set_put_away(book, true)
    _ = worlds.secretly(owner: tom, outsiders: [rose, maya], () => tom.post_call(putting_away))
    for _ in 0..2 { _ = rose.post_call(Server.invitations.send(tom_id)) }
  })
}

test "Tom can't tell whether an item that he had bookmarked was hidden or deleted" {
  set_time_limit(5m)
  two_worlds.run(play, worlds => {
    (rose, tom) = (keeper(), joined("Tom"))
    (_, book) = (add_relative(rose, "Tom"), book_id(rose))
    item = rose.send(Server.items.one(write(rose, story("Letter"))))
    tom.send(Server.bookmarks.set(item.id, book, true))
    hiding = Edit.of(item.details, story("Letter", :keeper_only))
    _ = worlds.secretly_either(
      owner: rose,
      outsiders: [tom],
      () => rose.post_call(Server.items.update(item.id, hiding)),
      () => rose.post_call(Server.items.delete(Seen.of(item))),
    )

    for is_marked in [true, false] {
      _ = tom.post_call(Server.bookmarks.set(item.id, book, is_marked))
    }
  })
}

// `two_worlds` can't make up a mailed code, so the other scenes never get this far.
test "Tom learns nothing by resetting his password" {
  set_time_limit(5m)
  two_worlds.run(play, worlds => {
    (rose, _) = (keeper(), joined("tom"))
    _ = add_relative(rose, "Tom")
    _ = worlds.secretly(
      owner: rose,
      outsiders: [anonymous()],
      () => rose.post_call(Server.items.add(story("Diary", :keeper_only))),
    )

    since = checkpoint()
    anonymous().send(Server.reset.send_link("tom@example.com"))
    anonymous().send(Server.reset.set_password(mailed_code("tom", since), "another-password"))
  })
}
