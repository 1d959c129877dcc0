// The day on which a book was last written in, as each person is told it.
import calls { Edit }
import email { Email }
import test_tabs { BrowserTab, becomes_true, css }
import time
import server/backend { fake_user, Now }
import server/private_rows { Private }
import server/scenarios { TestClient }
import ../share/cover { Cover }
import ../share/sharing { Slot }
import ../share/writing { Writing }
import ./book { Book, Relative }
import ./books
import ./helpers {
  add_chapter, add_relative, book_id, change_item, change_settings, contact, edition, erase, id_of,
  joined, keeper, march, story, wait_until, write,
}
import ./family
import ./items { Details }
import ./main { play }
import ./page_helpers { index_lines }
import ./sample { Family, sample_family }
import ./state { Account, State }
import ./editions

with scenarios, test_tabs

fn says(day: Int) -> List<Text> { ["Last written Mar {day}, 2027"] }

fn dates_in(tab: BrowserTab) -> List<Text> { tab.texts(css(".last-written")) }

// The day of March that Tom, Maya and Rose are each given, for both the shelf and the title page.
fn days(family: Family) -> List<Int?> {
  [family.tom, family.maya, family.rose].map(reader => {
    shelved = reader.send(Server.editions.last_written(family.book))
    expect shelved == edition(reader, family.book).last_written
    shelved.map(date => Int(date.day))
  })
}

test "the date is under the book on each shelf, and under the title page's counts" {
  play(() => {
    family = sample_family()
    wait_until(4)
    tab = family.tom.open_tab("/books/{family.book}")
    expect tab.texts(css(".extent, .extent + p")) == ["3 items on 3 pages"] + says(1)
    expect index_lines(tab) == ["The night of the flood 1", "Plum cake 2", "When to prune 3"]
    for name, reader in Map.of(
      [("tom", family.tom), ("maya", family.maya), ("rose", family.rose)],
      it => it,
    ) {
      expect reader.open_tab("/", browser: name).texts(css(".shelf a + p")) == says(1)
    }
  })
}

test "every open page follows a new note, and goes back when it's deleted" {
  set_time_limit(120s)
  play(() => {
    Family { rose, tom, book, tom_id, .. } = sample_family()
    wait_until(5)
    tabs = [
      tom.open_tab("/", browser: "phone"),
      tom.open_tab("/books/{book}"),
      tom.open_tab("/books/{book}", browser: "printer"),
      rose.open_tab("/preview/{tom_id}"),
    ]
    tabs[2].click("Lay out every page, to print")
    expect tabs.all(tab => dates_in(tab) == says(1))
    note = write(rose, Details { ..story("News"), kind: :note })
    expect becomes_true(5s, () => tabs.all(tab => dates_in(tab) == says(5)))

    wait_until(8)
    erase(rose, note)
    expect becomes_true(1m, () => tabs.all(tab => dates_in(tab) == says(1)))
  })
}

test "a new caption, kind, title or word is writing" {
  play(() => {
    family = sample_family()
    wait_until(6)
    change_item(family.rose, "Plum cake", it => { it.caption = "Serves six" })
    expect days(family) == [6, 6, 6]
    wait_until(7)
    change_item(family.rose, "When to prune", it => { it.kind = :story })
    expect days(family) == [7, 7, 7]
    wait_until(8)
    change_item(family.rose, "When to prune", it => { it.title = "Pruning" })
    expect days(family) == [8, 8, 8]
    wait_until(9)
    change_item(family.rose, "The night of the flood", it => {
      it.body = it.body.replace("nine days", "ten days")
    })

    expect days(family) == [9, 9, 9]
  })
}

test "nothing else is writing" {
  set_time_limit(120s)
  play(() => {
    family = sample_family()
    rose = family.rose
    [flood, cake, pruning] =
      ["The night of the flood", "Plum cake", "When to prune"].map(it => id_of(rose, it)) else never
    everyone = rose.send(Server.family.list()).map(member => member.id)
    wait_until(9)
    tab = rose.open_tab("/items/{cake}")
    tab.click("Save")
    expect tab.is_visible("Saved.")
    rose.send(Server.items.move(pruning, flood))
    change_item(rose, "When to prune", it => { it.sharing.refers_to = [flood] })
    change_item(rose, "When to prune", it => { it.sharing.audience = :chosen(everyone) })
    kitchen = add_chapter(rose, "Kitchen")
    rose.send(Server.items.move_together([cake], kitchen, everyone))
    change_item(rose, "When to prune", it => { it.chapter_id = kitchen })
    tab.visit("/items/cover")
    tab.type("Dedication (optional)", "For you all.")
    tab.click("Save")
    _ = add_relative(rose, "June")
    expect edition(family.tom, family.book).front.cover.dedication == "For you all."
    expect days(family) == [1, 1, 1]
  })
}

test "the day is the one in the book's zone as she saves, and a later zone doesn't alter it" {
  play(() => {
    family = sample_family()
    change_settings(family.rose, it => it.zone = "America/Los_Angeles")
    wait_until(6, hour: 3)
    change_item(family.rose, "Plum cake", it => { it.body = "Plums." })
    expect days(family) == [5, 5, 5]
    change_settings(family.rose, it => it.zone = "UTC")
    expect days(family) == [5, 5, 5]

    // It's March 6 for one save and then March 5 for the next, and the later day stands.
    change_item(family.rose, "Plum cake", it => { it.body = "More plums." })
    change_settings(family.rose, it => it.zone = "America/Los_Angeles")
    change_item(family.rose, "Plum cake", it => { it.body = "Even more plums." })
    expect days(family) == [6, 6, 6]
  })
}

test "an item only dates the book for those who can read it" {
  play(() => {
    family = sample_family()
    Family { rose, tom_id, maya_id, .. } = family
    wait_until(2)
    change_item(rose, "Birthday pie", it => { it.body = "Lime, after all." })
    expect days(family) == [1, 2, 2]
    wait_until(3)
    _ = write(rose, story("Letter", :keeper_only))
    expect days(family) == [1, 2, 3]
    expect [none, some(march(19)), some(march(20))].map(day => {
      rose.send(Server.editions.preview(tom_id, day)).last_written
    }) == [march(1), march(1), march(2)]

    // An item that opens brings the day that it was written on, and takes it away if it's hidden.
    wait_until(20)
    expect days(family) == [2, 2, 3]
    change_item(rose, "Letter", it => { it.sharing.audience = :family })
    expect days(family) == [3, 3, 3]
    change_item(rose, "Letter", it => {
      it.body = "Dear Maya."
      it.sharing.audience = :chosen([maya_id])
    })

    expect days(family) == [2, 20, 20]
  })
}

test "an open shelf stays still for a hidden item, and takes its date when it opens at midnight" {
  set_time_limit(120s)
  play(() => {
    Family { rose, tom, .. } = sample_family()
    wait_until(5)
    tab = tom.open_tab("/")
    before = tab.screen()
    change_item(rose, "A toast", it => { it.body = "To Tom." })
    scenarios.wait(10s)
    expect dates_in(tab) == says(1) and tab.screen() == before
    wait_until(19, hour: 23)
    scenarios.wait(59m, jumps: 2)
    expect not becomes_true(50s, () => dates_in(tab) != says(1))
    expect becomes_true(15s, () => dates_in(tab) == says(5))
  })
}

test "a new book has no date until it has an item, and the book beside it keeps its own" {
  play(() => {
    maya = sample_family().maya
    wait_until(4)
    maya.send(Server.books.start("UTC", Cover { title: "Mine" }))
    (shelf, own) = (maya.open_tab("/"), maya.open_tab("/books/{book_id(maya)}"))
    expect shelf.texts(css(".shelf strong, .last-written"))
      == ["Mine", "The House on Alder Lane"] + says(1)
    expect own.is_visible("Kept by Maya") and dates_in(own).is_empty()

    _ = write(maya, story("First", :keeper_only))
    expect becomes_true(5s, () => dates_in(own) == says(4) and dates_in(shelf) == says(4) + says(1))
  })
}

test "a book that's taken back leaves an open shelf with its date, and with no error" {
  play(() => {
    Family { rose, tom, tom_id, .. } = sample_family()
    (tab, stranger) = (tom.open_tab("/"), joined("Eve").open_tab("/", browser: "eve"))
    clearing = Edit.of(contact("Tom", "tom@example.com"), contact("Tom", ""))
    _ = rose.send(Server.family.update(tom_id, clearing))
    scenarios.wait(5s)
    expect tab.texts(css("main, [role=alert]")) == stranger.texts(css("main, [role=alert]"))
  })
}

// A page follows 32 queries over its connection, and asks for the rest.
test "a long shelf has every book's date, and keeps up in the same order" {
  set_time_limit(120s)
  play(() => {
    (tom, keepers) = (joined("Tom"), List.filled_by(35, i => keeper("aunt{i}")))
    for aunt in keepers { _ = (add_relative(aunt, "Tom"), write(aunt, story("Old"))) }
    wait_until(2)
    tab = tom.open_tab("/")
    order = tab.texts(css(".shelf strong"))
    expect dates_in(tab) == keepers.flat_map(_ => says(1))
    for aunt in keepers { _ = write(aunt, story("New")) }
    expect becomes_true(5s, () => dates_in(tab) == keepers.flat_map(_ => says(2)))
    expect tab.texts(css(".shelf strong")) == order
  })
}

test "the title page's date is under its counts on a phone, and on paper" {
  set_time_limit(120s)
  play(() => {
    family = sample_family()
    tab = family.tom.open_tab("/books/{family.book}")
    if each(false, true) {
      tab.resize(360, 700)
    } else {
      tab.click("Lay out every page, to print")
      tab.set_printing(true)
    }

    (counts, date) = (tab.bounding_box(css(".extent")), tab.bounding_box(css(".last-written")))
    expect tab.is_visible("Last written Mar 1, 2027") and counts.y + counts.height <= date.y
  })
}

// A book as it was saved before items had days. Tom may read both items.
fn undated_book() -> State {
  var db = State {}
  db.accounts.put("rose", Account { name: "Rose", email: "rose@example.com" })
  db.accounts.put("tom", Account { name: "Tom", email: "tom@example.com" })
  Details { kind, title, caption, body, sharing, .. } = story("Old")
  ids: List<Text> = ["flood", "cake"]
  for id in ids {
    db.put_writing("rose", id, Writing { kind, title, caption, body }, Moment.epoch())
  }

  book = Book {
    cover: Cover { title: "Ours" },
    zone: "UTC",
    relatives: [Relative { id: "son", name: "Tom", email: Email.read("tom@example.com") }],
    slots: ids.map(id => Slot { id, sharing }),
  }

  db.books.put("rose", Private("rose", book))
  db
}

fn dates_given(db: State, now: Now) -> List<time.Date?> {
  [fake_user("rose"), fake_user("tom")].map(user => {
    shelved = editions.last_written(user, db, now, "rose")
    expect shelved == editions.open(user, db, now, "rose").last_written
    shelved
  })
}

test "what was written before dates were kept has none until its words change" {
  var db = undated_book()
  (rose, now) = (fake_user("rose"), time.parse("2027-03-09T09:00:00Z") else panic("that's a time"))
  expect dates_given(db, now) == [none, none]
  items.move(rose, edit db, now, "cake", "flood")
  marked = story("Old", refers_to: ["flood"])
  _ = items.update(rose, edit db, now, "cake", Edit.of(story("Old"), marked))
  expect dates_given(db, now) == [none, none]
  _ = items.update(rose, edit db, now, "flood", Edit.of(story("Old"), story("Old", body: "New.")))
  expect dates_given(db, now) == [march(9), march(9)]
}
