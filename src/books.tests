import test_tabs { css, open_blank_tab, open_tab, role }
import server/scenarios { TestClient }
import ./helpers { edition, joined, keeper, titles, wait_until }
import ./main { play }
import ./page_helpers { index_lines, join_by_form }
import ./sample { Family, sample_family }

test "someone joins and starts a scrapbook, and a sign-out clears every tab"
    with scenarios, test_tabs {
  play(() => {
    tab = open_blank_tab()
    tab.set_time_zone("Europe/Lisbon")
    tab.visit("/")
    join_by_form(tab, "Rose")
    tab.type("What will you call it?", "Sunday Suppers")
    tab.click("Start my scrapbook")
    tab.click("Cover")
    expect tab.value("Surprises open at midnight in") == "Europe/Lisbon"
    tab.visit("/")
    expect tab.texts(css(".shelf strong")) == ["Sunday Suppers"]
    open_tab("/").click("Sign out")
    expect tab.is_visible("Sign in") and not tab.is_visible("Sunday Suppers")
  })
}

test "a visitor who follows a link to a book learns nothing about it" with scenarios, test_tabs {
  play(() => {
    (real, missing) = (open_tab("/books/{sample_family().book}"), open_tab("/books/none"))
    expect real.is_visible("Sign in") and real.texts(css("body")) == missing.texts(css("body"))
  })
}

test "starting a second scrapbook doesn't replace the first" with scenarios {
  play(() => {
    rose = joined("Rose")
    rose.send(Server.books.start("UTC", Cover { title: "First" }))
    expect rose.send(Server.books.start("UTC", Cover { title: "Second" })) fails e
      and e.message == "You've already started a scrapbook."
    expect rose.send(Server.books.shelf()).own?.cover.title == "First"
  })
}

test "a new cover reaches the readers" with scenarios, test_tabs {
  play(() => {
    family = sample_family()
    tab = family.rose.open_tab("/items/cover")
    tab.type("Title", "Alder Lane")
    tab.type("Dedication (optional)", "For you all.")
    tab.click("Moss")
    tab.type("Surprises open at midnight in", "new york")
    tab.click(role(:option, "America/New York"))
    tab.click("Save")
    cover = Cover { title: "Alder Lane", dedication: "For you all.", cloth: :moss }
    expect family.tom.send(Server.books.shelf()).shared.map(front => front.cover) == [cover]
    expect family.rose.send(Server.books.settings()).zone == "America/New_York"
  })
}

test "a surprise opens by the book's time zone, which she changes with no question"
    with scenarios, test_tabs {
  play(() => {
    Family { rose, tom, book, .. } = sample_family()
    choose_zone(rose, "Pacific/Pago Pago")
    wait_until(20, hour: 10)
    expect titles(edition(tom, book)).size == 3
    choose_zone(rose, "UTC")
    expect index_lines(tom.open_tab("/books/{book}")) == [
      "The night of the flood 1",
      "Plum cake 2",
      "Tom's fiftieth 3",
      "A toast 3",
      "Birthday pie 3",
      "When to prune 4",
    ]
  })
}

fn choose_zone(keeper: TestClient, zone: Str) {
  tab = keeper.open_tab("/items")
  tab.click("Cover")
  tab.type("Surprises open at midnight in", zone)
  tab.click(role(:option, zone))
  tab.click("Save")
  expect tab.address() == "/items" and tab.count(css("dialog")) == 0
  tab.close()
}

test "a book never has a time zone that doesn't exist" with scenarios {
  play(() => {
    rose = keeper(zone: "Nowhere")
    saved = rose.send(Server.books.settings())
    expect saved.zone == "UTC"
    change = Edit.of(saved, Settings { ..saved, zone: each(none, some("Nowhere")) })
    expect rose.send(Server.books.change_settings(change)) fails e and e.field == "zone"
  })
}
