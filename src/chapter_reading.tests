// Chapters as readers get them. The page numbers here were worked out by hand.
import test_tabs { css }
import server/scenarios
import ./chapters
import ./editions
import ./helpers { chapters_in, edition, id_of, march }
import ./main { play }
import ./page_helpers { index_lines }
import ./sample { Family, sample_chapters }

with scenarios, test_tabs

test "each edition has just the chapters that have something for its reader, numbered from 1" {
  play(() => {
    Family { rose, tom, maya, book, tom_id, .. } = sample_chapters()
    [toms, mayas, own] = [tom, maya, rose].map(reader => edition(reader, book)) else never
    birthday = rose.send(Server.editions.preview(tom_id, march(20)))
    for opened in [toms, mayas, own, birthday] {
      on_first_page = opened.contents.index.filter(entry => entry.page == 1)
      expect on_first_page.map(entry => entry.title) == ["When to prune"]
    }

    expect toms.contents.pages.size == 4
    expect chapters_in(toms) == ["1. Early days, page 2", "2. Kitchen, page 4"]
    expect chapters_in(mayas)
      == ["1. Early days, page 2", "2. The party, page 4", "3. Kitchen, page 5"]
    expect chapters_in(birthday) == chapters_in(mayas)
    expect chapters_in(own) == [
      "1. Early days, page 2",
      "2. The party, page 4",
      "3. Private, page 5",
      "4. Kitchen, page 6",
    ]
  })
}

test "the index leads to each chapter, which opens with its number and then carries its title" {
  play(() => {
    family = sample_chapters()
    tab = family.tom.open_tab("/books/{family.book}")
    expect index_lines(tab) == [
      "When to prune 1",
      "Chapter 1 Early days 2",
      "The night of the flood 2",
      "Chapter 2 Kitchen 4",
      "Plum cake 4",
    ]

    tab.click("Chapter 2, Kitchen, page 4")
    expect tab.texts(css("#page-3 > :first-child.running-head")) == ["Early days"]
    expect tab.texts(css("#page-4 h2")) == ["Chapter 2 Kitchen", "Plum cake"]
    expect tab.count(css(".running-head")) == 1 and tab.count(css(".chapter-opening")) == 1
    tab.click("Previous")
    expect tab.texts(css("#page-1 h2")) == ["When to prune"]
      and tab.count(css(".running-head")) == 0
    expect tab.texts(css("#page-2 h2")) == ["Chapter 1 Early days", "The night of the flood"]
  })
}

test "a bookmark and a reference follow their items when a chapter moves" {
  play(() => {
    Family { rose, tom, book, .. } = sample_chapters()
    tab = tom.open_tab("/books/{book}?page=4")
    tab.click("Bookmark Plum cake")
    rose.send(Server.chapters.move(id_of(rose, "Kitchen"), id_of(rose, "Early days")))
    tab.visit("/books/{book}")
    expect index_lines(tab, ".marked") == ["Plum cake 2"]
    tab.click(css(".marked a"))
    expect tab.texts(css("#page-2 .see-also")) == ["See “The night of the flood”, page 3"]
  })
}

test "a search finds a chapter's items by its title, and leaves out chapters with nothing found" {
  play(() => {
    family = sample_chapters()
    tom = family.tom.open_tab("/books/{family.book}")
    for typed in ["kitchen", "butter", "kitchen butter"] {
      tom.type("Search this book", typed)
      expect index_lines(tom) == ["Chapter 2 Kitchen 4", "Plum cake 4"]
    }

    tom.type("Search this book", "party")
    expect index_lines(tom).is_empty() and tom.is_visible("Nothing in this book has those words.")

    maya = family.maya.open_tab("/books/{family.book}")
    whole = index_lines(maya)
    maya.type("Search this book", "party")
    expect index_lines(maya) == ["Chapter 2 The party 4", "Tom's fiftieth 4", "A toast 4"]
    maya.set_printing(true)
    expect index_lines(maya) == whole and whole.size == 10
  })
}
