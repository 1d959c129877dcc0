// What a reader sees on the page. The page numbers here were worked out by hand.
import calls { Edit }
import test_tabs { BrowserTab, becomes_true, css, wait }
import server/scenarios
import ./family
import ./helpers { add_relative, book_id, contact, keeper, story, write }
import ./main { play }
import ./page_helpers { index_lines }
import ./sample { flood, sample_family }

with scenarios, test_tabs

test "two relatives open the same book, and each has an index and counts of their own" {
  play(() => {
    family = sample_family()
    (tom, maya) = (family.tom.open_tab("/"), family.maya.open_tab("/"))
    tom.click("The House on Alder Lane, kept by Rose")
    maya.click("The House on Alder Lane, kept by Rose")
    expect index_lines(tom) == ["The night of the flood 1", "Plum cake 2", "When to prune 3"]
    expect tom.is_visible("3 items on 3 pages") and tom.texts(css(".bookplate b")) == ["Tom"]
    expect index_lines(maya) == [
      "The night of the flood 1",
      "My mother's ring 2",
      "Plum cake 3",
      "Tom's fiftieth 3",
      "A toast 4",
      "Birthday pie 4",
      "When to prune 4",
    ]
    expect maya.is_visible("7 items on 4 pages") and maya.is_visible("Kept by Rose")
    expect maya.is_visible("For everyone who ever sat at my table, and asked for seconds.")
  })
}

test "a long story runs on whole, and the pages turn by links and keys" {
  play(() => {
    family = sample_family()
    tab = family.tom.open_tab("/books/{family.book}")
    tab.click("Next")
    expect tab.texts(css(".folio")) == ["1", "2"] and tab.has_text(css(".pager"), "Pages 1–2 of 3")
    expect tab.texts(css(".story .words p")).join(" ") == flood.replace("\n\n", " ")
    expect tab.texts(css(".clipping h2")) == ["The night of the flood", "Plum cake"]
    expect tab.texts(css(".carried"))
      == ["Continued on the next page", "The night of the flood, continued"]
    expect tab.texts(css(".caption")) == ["Summer 1958", "Serves eight"]
    expect tab.texts(css(".see-also")) == ["See “The night of the flood”, page 1"]

    tab.press("right")
    expect tab.texts(css(".folio")) == ["3"] and tab.has_text(css(".pager"), "Page 3 of 3")
    expect not tab.is_visible("Next")
    tab.click("Index")
    tab.click("Plum cake, page 2")
    expect tab.texts(css(".folio")) == ["1", "2"]
    tab.click("Previous")
    expect tab.is_visible("3 items on 3 pages")
  })
}

test "a reference leads to its page, and the left arrow turns back two pages" {
  play(() => {
    family = sample_family()
    tab = family.maya.open_tab("/books/{family.book}?page=4")
    expect tab.texts(css(".folio")) == ["3", "4"]
    if each(false, true) {
      tab.press("left")
    } else {
      tab.click("See “The night of the flood”, page 1")
    }

    expect tab.texts(css(".folio")) == ["1", "2"]
  })
}

test "a page that the edition lacks opens the nearest, and an unknown address leads to the shelf" {
  play(() => {
    family = sample_family()
    tab = family.tom.open_tab("/books/{family.book}?page=99")
    expect tab.has_text(css(".pager"), "Page 3 of 3")
    tab.visit("/books/{family.book}?page=-1")
    expect tab.is_visible(css(".title-page")) and tab.count(css(".folio")) == 0
    tab.visit("/nowhere")
    expect tab.texts(css("h1")) == ["There's nothing at this address."]
    tab.click("Back to your shelf")
    expect tab.address() == "/" and tab.texts(css(".shelf strong")) == ["The House on Alder Lane"]
  })
}

test "the keeper's own copy has everything, and no bookplate" {
  play(() => {
    family = sample_family()
    tab = family.rose.open_tab("/books/{family.book}")
    expect tab.is_visible("This is your own copy, with everything in it.")
    expect tab.is_visible("8 items on 5 pages") and not tab.is_visible("This book belongs to")
  })
}

test "an open book follows new items that are for its reader, and stays still for others" {
  play(() => {
    family = sample_family()
    tab = family.tom.open_tab("/books/{family.book}")
    before = tab.screen()
    _ = write(family.rose, story("For Maya", :chosen([family.maya_id]), body: flood))
    wait(10s)
    expect tab.screen() == before
    _ = write(family.rose, story("For all"))
    expect becomes_true(5s, () => tab.is_visible("4 items on 3 pages"))
  })
}

test "a book that's all hidden looks like an empty one" {
  play(() => {
    (rose, tom) = (keeper(), keeper("Tom"))
    _ = add_relative(rose, "Tom")
    if each(false, true) { _ = write(rose, story("Diary", :keeper_only)) }
    tab = tom.open_tab("/books/{book_id(rose)}?page=7")
    expect tab.is_visible("Nothing has been written here yet.") and not tab.is_visible("Next")
  })
}

test "a search finds words anywhere in a reader's own items, and none from a hidden one" {
  play(() => {
    family = sample_family()
    tab = family.tom.open_tab("/books/{family.book}")
    tab.type("Search this book", "PLUM")
    expect index_lines(tab) == ["The night of the flood 1", "Plum cake 2", "When to prune 3"]
    tab.type("Search this book", "stove 1958")
    expect index_lines(tab) == ["The night of the flood 1"]
    tab.type("Search this book", "plum orchard")
    expect tab.is_visible("Nothing in this book has those words.")
    tab.type("Search this book", "orchard")
    expect index_lines(tab).is_empty()
  })
}

test "a book that's taken back closes on its reader's screen" {
  play(() => {
    sample = sample_family()
    tab = sample.tom.open_tab("/books/{sample.book}?page=1")
    change = Edit.of(contact("Tom", "tom@example.com"), contact("Tom", ""))
    _ = sample.rose.send(Server.family.update(sample.tom_id, change))
    expect becomes_true(5s, () => tab.is_visible("That scrapbook isn't on your shelf."))
    expect tab.count(css(".leaf")) == 0
  })
}

test "each link in the top bar leads to its screen, and is then the current one" {
  play(() => {
    tab = keeper().open_tab("/account")
    links: List<(Text, Text)> = [
      ("Shelf", "/"), ("My book", "/items"), ("Family", "/family"),
      ("Who sees what", "/who-sees-what"),
    ]
    expect tab.count(css("header nav a")) == links.size
    for (name, address) in links {
      tab.click(css("header nav a", text: name))
      expect tab.address() == address and tab.texts(css("header [aria-current]")) == [name]
    }
  })
}
