// A keeper shares her device, and the browser's history outlasts her signing out. It keeps each
// page's address and title.
import test_tabs { BrowserTab, css, wait }
import server/scenarios { TestClient }
import ../share/cover { Cover }
import ./books
import ./family
import ./helpers { add_chapter, book_id, contact, joined, story, write }
import ./items { Details }
import ./main { play }
import ./page_helpers { rename_by_form }
import ./sample { sample_chapters, sample_family }

with scenarios, test_tabs

fn history_has(tab: BrowserTab, word: Str) -> Bool {
  "{tab.title()} {tab.address()}".lower_ascii().contains(word)
}

test "editing a secret, or searching for it, leaves nothing of it in the history" {
  play(() => {
    family = sample_family()
    tab = family.rose.open_tab("/items")
    tab.click("Edit Tom's fiftieth")
    expect tab.texts(css("h1")) == ["Tom's fiftieth"]
    expect not history_has(tab, "fiftieth") and not history_has(tab, "orchard")

    for (address, word, found) in [
      ("/who-sees-what", "fiftieth", "tbody a"),
      ("/books/{family.book}", "orchard", ".entry-title"),
      ("/preview/{family.maya_id}", "orchard", ".entry-title"),
    ] {
      tab.visit(address)
      tab.type(css("input[type=search]"), word)
      tab.press("enter")
      wait(2s)
      expect tab.texts(css(found)) == ["Tom's fiftieth"]
      expect not history_has(tab, "fiftieth") and not history_has(tab, "orchard")
      tab.click(css(found, text: "Tom's fiftieth"))
      expect not history_has(tab, "fiftieth") and not history_has(tab, "orchard")
    }
  })
}

test "searching for a chapter, opening it or renaming it leaves nothing of it in the history" {
  play(() => {
    family = sample_chapters()
    (maya, rose) = (family.maya.open_tab("/books/{family.book}"), family.rose.open_tab("/items"))
    always(
      () => [maya, rose].all(
        tab => not history_has(tab, "kitchen") and not history_has(tab, "party")
      ),
      () => {
        for word in ["kitchen", "party"] { maya.type("Search this book", word) }
        maya.click("Chapter 2, The party, page 4")
        rename_by_form(rose, "The party", "The kitchen party")
        wait(5s)
      },
    )

    expect maya.texts(css(".chapter-opening")) == ["Chapter 2 The kitchen party"]
  })
}

// The addresses of the screen's links, apart from those that share their text with another.
fn links(tab: BrowserTab) -> List<Text> {
  targets = tab.texts(css("a[href]")).map(text => css("a[href]", text: text))
  targets.filter(it => tab.count(it) == 1).filter_map(it => tab.attribute(it, "href"))
}

// Follows links to every screen, and types `word` in each one's searches and in an item's fields.
// Returns each address and title that the tab had.
fn browse(client: TestClient, word: Str) -> List<Text> {
  tab = client.open_tab("/")
  var addresses: List<Text> = ["/"], history = List<Text>(), done = 0
  while done < addresses.size {
    tab.visit(addresses[done])
    done += 1
    history.push("{tab.address()} {tab.title()}")
    for address in links(tab) {
      if not addresses.has(address) { addresses.push(address) }
    }

    for field in [
      css("input[type=search]"),
      css("input[role=combobox]"),
      "Title",
      "When or where (optional)",
      "Your words",
    ] {
      if not tab.is_visible(field) { continue }
      tab.type(field, word)
      wait(2s)
      history.push("{tab.address()} {tab.title()}")
    }
  }

  history
}

// What a keeper and her reader leave behind, when all that's written in her items and chapters is
// `word`.
fn history_with(word: Str) -> List<Text> {
  (keeper, reader) = (joined("{word}-keeper"), joined("{word}-reader"))
  keeper.send(Server.books.start("UTC", Cover { title: "Our Book" }))
  relative = keeper.send(Server.family.add(contact("Tom", "{word}-reader@example.com")))
  chapter_id = add_chapter(keeper, "{word} days")
  shared = write(keeper, Details { ..story("{word} one", body: word), caption: word, chapter_id })
  secret = write(keeper, Details { ..story("{word} two", :keeper_only, body: word), caption: word })

  // Ids are random, so they differ between books.
  ids = [(book_id(keeper), "BOOK"), (relative, "TOM"), (shared, "SHARED"), (secret, "SECRET")]
  var history = browse(keeper, word) + browse(reader, word)
  for edit entry in history {
    for (id, name) in ids { entry = entry.replace(id, name) }
  }

  history
}

test "on every screen, the history is the same whatever is written in the items or searched for" {
  set_time_limit(5m)
  play(() => {
    history = history_with("apples")
    for screen in ["/items/SECRET", "/items/new", "/who-sees-what", "/preview/TOM", "/books/BOOK"] {
      expect history.any(entry => entry.starts_with(screen))
    }

    for i, entry in history_with("zinnia") { expect entry == history[i] }
  })
}
