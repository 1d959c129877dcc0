// The example in README.md, step by step.
import test_tabs { css, open_tab }
import server/scenarios
import ./main { play }
import ./page_helpers { index_lines, join_by_form }

with scenarios, test_tabs

test "Rose hides one of three items, and Tom's edition has no gap" {
  play(() => {
    tab = open_tab("/")
    join_by_form(tab, "Rose")
    tab.type("What will you call it?", "Sunday Suppers")
    tab.click("Start my scrapbook")

    tab.click("Family")
    tab.click("Add a relative")
    tab.type("Their name", "Tom")
    tab.type("Their email", "tom@example.com")
    tab.click("Add")

    tab.click("My book")
    for title in ["The flood", "Tom's party", "Plum cake"] {
      tab.click("Write something")
      tab.type("Title", title)
      tab.type("Your words", "A few words.")
      tab.click("The whole family")
      tab.click("Add to my book")
    }

    tab.click("Edit Tom's party")
    tab.click("Only me, for now")
    tab.click("Save")
    tab.click("Sign out")

    join_by_form(tab, "Tom")
    tab.click("Sunday Suppers, kept by Rose")
    expect tab.is_visible("2 items on 1 page")
    expect index_lines(tab) == ["The flood 1", "Plum cake 1"]
    tab.click("Next")
    expect tab.texts(css(".clipping h2")) == ["The flood", "Plum cake"]
    expect not tab.screen().contains("party")
  })
}
