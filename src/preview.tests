// The keeper's previews, through the page.
import test_tabs { css }
import server/scenarios
import ./main { play }
import ./page_helpers { index_lines }
import ./sample { sample_family }

with scenarios, test_tabs

test "a preview has the same words on the same pages as the reader's own screen" {
  play(() => {
    family = sample_family()
    (rose, tom) = (family.rose.open_tab("/items"), family.tom.open_tab("/books/{family.book}"))
    expect rose.texts(css(".previews small")) == ["3 of 8", "7 of 8", "6 of 8"]
    rose.click("Preview as Tom")
    for turn in 0..3 {
      if turn > 0 {
        rose.click("Next")
        tom.click("Next")
      }

      expect rose.texts(css(".leaf")) == tom.texts(css(".leaf"))
    }

    expect rose.count(css(".ribbon")) == 0 and tom.count(css(".ribbon")) == 1
  })
}

test "she can look ahead to a surprise, and read as someone who has no address" {
  play(() => {
    family = sample_family()
    tab = family.rose.open_tab("/preview/{family.tom_id}")
    tab.type("On another day", "2027-03-19")
    expect index_lines(tab).size == 3
    tab.type("On another day", "2027-03-20")
    tab.click("Birthday pie, page 3")
    expect tab.texts(css("h1")) == ["What Tom will see on Mar 20, 2027"]
    expect tab.texts(css(".clipping h2"))
      == ["Tom's fiftieth", "A toast", "Birthday pie", "When to prune"]

    tab.type("Read as", "Walter")
    expect tab.texts(css(".bookplate b")) == ["Walter"] and tab.is_visible("6 items on 4 pages")
  })
}

test "a reader who follows the keeper's links is turned away" {
  play(() => {
    family = sample_family()
    tab = family.tom.open_tab(each("/preview/{family.maya_id}", "/items", "/family"))
    expect tab.texts(css("h1")) == ["You haven't started a scrapbook yet."]
  })
}

test "she can lay out all of a relative's edition, to print it for them" {
  play(() => {
    family = sample_family()
    tab = family.rose.open_tab("/preview/{family.tom_id}")
    tab.click("Lay out every page, to print")
    expect tab.texts(css(".folio")) == ["1", "2", "3"] and index_lines(tab).size == 3
    expect tab.texts(css(".clipping h2"))
      == ["The night of the flood", "Plum cake", "When to prune"]
    tab.click("Back to reading")
    expect tab.count(css(".folio")) == 0
  })
}

test "a printed edition has its whole index, though she had searched it" {
  play(() => {
    family = sample_family()
    tab = family.rose.open_tab("/preview/{family.tom_id}")
    tab.type("Search this book", "stove")
    tab.click("Lay out every page, to print")
    tab.set_printing(true)
    expect index_lines(tab) == ["The night of the flood 1", "Plum cake 2", "When to prune 3"]
  })
}

test "what's printed is the same, whatever was searched for and whenever" {
  set_time_limit(120s)
  play(() => {
    family = sample_family()
    tab = if each(true, false) {
      family.rose.open_tab("/preview/{family.maya_id}")
    } else {
      family.maya.open_tab("/books/{family.book}")
    }

    for is_laid_out in [false, true] {
      if is_laid_out { tab.click("Lay out every page, to print") }
      printed = ["", "plum", "stove", "zebra"].map(typed => {
        tab.type("Search this book", typed)
        tab.set_printing(true)
        paper = tab.screen()
        tab.set_printing(false)
        paper
      })

      expect printed[0].contains("Birthday pie")
      for paper in printed { expect paper == printed[0] }
    }
  })
}
