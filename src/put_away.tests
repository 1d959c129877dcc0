// A reader takes a book off their shelf, and puts it back.
import calls { Edit, Seen }
import tasks
import test_tabs { BrowserTab, becomes_true, css }
import server/scenarios { TestClient }
import ./bookmarks
import ./books
import ./family { Member }
import ./helpers { add_relative, book_id, contact, edition, joined, keeper }
import ./main { play }
import ./page_helpers { index_lines }
import ./sample { Family, sample_family }

with scenarios, test_tabs

const title = "The House on Alder Lane"

// Each of these opens its screen afresh.
fn on_shelf(tab: BrowserTab) -> List<Text> {
  tab.visit("/")
  tab.texts(css(".shelf strong"))
}

fn shelf_remarks(tab: BrowserTab) -> List<Text> {
  tab.visit("/")
  tab.texts(css("main > p"))
}

fn listed_as_put_away(tab: BrowserTab) -> List<Text> {
  tab.visit("/account")
  tab.texts(css(".put-away a"))
}

fn shelved_ids(reader: TestClient) -> List<Text> {
  reader.send(Server.books.shelf()).shared.map(front => front.id)
}

test "a book that's put away leaves every shelf of his, and stays away until he puts it back" {
  set_time_limit(120s)
  play(() => {
    Family { rose, tom, maya, book, tom_id, .. } = sample_family()
    (opened, mayas) = (edition(tom, book), maya.send(Server.books.shelf()))
    tom.send(Server.bookmarks.set(opened.contents.index[1].id, book, true))
    (tab, phone) = (tom.open_tab("/"), tom.open_tab("/", browser: "phone"))
    tab.click("Put away {title}, kept by Rose")
    expect tab.count(css(".shelf li")) == 0
    expect tab.is_visible("Put away. You can put it back from your account.")
    expect becomes_true(5s, () => phone.count(css(".shelf li")) == 0)
    expect listed_as_put_away(tab) == [title] and maya.send(Server.books.shelf()) == mayas

    tab.visit("/books/{book}")
    expect index_lines(tab, ".marked") == ["Plum cake 2"] and edition(tom, book) == opened
    expect on_shelf(tab).is_empty()

    (with_address, without) = (contact("Tom", "tom@example.com"), contact("Tom", ""))
    _ = rose.send(Server.family.update(tom_id, Edit.of(with_address, without)))
    expect listed_as_put_away(tab).is_empty()
    _ = rose.send(Server.family.update(tom_id, Edit.of(without, with_address)))
    expect on_shelf(tab).is_empty() and listed_as_put_away(tab) == [title]

    tab.click("Put back {title}, kept by Rose")
    expect tab.count(css(".put-away")) == 0 and on_shelf(tab) == [title]
    expect maya.send(Server.books.shelf()) == mayas
  })
}

test "an empty shelf says that a book is put away, and leads to where he can put it back" {
  play(() => {
    tab = sample_family().tom.open_tab("/")
    tab.click("Put away {title}, kept by Rose")
    expect shelf_remarks(tab)
      == ["You have a book put away. You can put it back from your account."]
    tab.click(css("main > p a"))
    expect tab.texts(css(".put-away a")) == [title] and not tab.screen().contains("Last written")
    tab.click("Put back {title}, kept by Rose")
    expect on_shelf(tab) == [title] and tab.is_visible("Last written Mar 1, 2027")
    expect shelf_remarks(tab).is_empty()
  })
}

test "only an empty shelf counts what's put away, and only the books that he may still read" {
  play(() => {
    (keepers, tom) = ([keeper(), keeper("Mal")], joined("Tom"))
    no_books: List<Text> = [
      "When a relative adds your email address to their scrapbook, you'll find it here.",
    ]
    tab = tom.open_tab("/")
    expect shelf_remarks(tab) == no_books
    ids = keepers.map(it => add_relative(it, "Tom"))
    tom.send(Server.books.set_put_away(book_id(keepers[0]), true))
    expect shelf_remarks(tab).is_empty()
    tom.send(Server.books.set_put_away(book_id(keepers[1]), true))
    expect shelf_remarks(tab)
      == ["You have 2 books put away. You can put them back from your account."]

    clearing = Edit.of(contact("Tom", "tom@example.com"), contact("Tom", ""))
    for i, it in keepers { _ = it.send(Server.family.update(ids[i], clearing)) }
    expect shelf_remarks(tab) == no_books
  })
}

test "it stays away if she removes him and adds him again, and his other books stay out" {
  play(() => {
    (rose, mal, tom) = (keeper(), keeper("Mal"), joined("Tom"))
    (_, id) = (add_relative(rose, "Tom"), add_relative(mal, "Tom"))
    tom.send(Server.books.set_put_away(book_id(mal), true))
    mal.send(Server.family.remove(Seen.of(Member {
      id,
      contact: contact("Tom", "tom@example.com"),
    })))

    _ = mal.send(Server.family.add(contact("Thomas", "TOM@example.com")))
    expect shelved_ids(tom) == [book_id(rose)]
    expect tom.send(Server.books.shelf()).put_away.map(front => front.id) == [book_id(mal)]
  })
}

test "a book that someone can't read is refused like one that doesn't exist" {
  play(() => {
    (book, eve, is_put_away) = (sample_family().book, joined("Eve"), each(true, false))
    real = eve.post_call(Server.books.set_put_away(book, is_put_away))
    missing = eve.post_call(Server.books.set_put_away("none", is_put_away))
    expect real.status() == 404 and (real.status(), real.body) == (missing.status(), missing.body)
  })
}

test "nobody can put away their own book" {
  play(() => {
    Family { rose, book, .. } = sample_family()
    _ = add_relative(keeper("Ida"), "Rose")
    tab = rose.open_tab("/")
    expect tab.count(css(".shelf li")) == 2 and tab.count(css(".shelf button")) == 1
    expect tab.is_visible("Put away Ida's Book, kept by Ida")
    expect rose.send(Server.books.set_put_away(book, true)) fails e
      and e.message == "Your own scrapbook stays on your shelf."
  })
}

test "relatives who put a book away or back at the same time each change only their own shelf" {
  play(() => {
    simulate(only: [], () => {
      (rose, names) = (keeper(), ["Tom", "Maya", "Walter"])
      for name in names { _ = add_relative(rose, name) }
      (readers, book) = (names.map(name => joined(name)), book_id(rose))
      readers[0].send(Server.books.set_put_away(book, true))
      _ = tasks.map_index(3, i => readers[i].post_call(Server.books.set_put_away(book, i > 0)))
      expect readers.map(reader => shelved_ids(reader).size) == [1, 0, 0]
    })
  })
}
