import test_tabs { css, open_tab }
import server/scenarios
import ./account { join_by_form, joined }
import ./main { play }

test "someone joins and starts a scrapbook, and a sign-out clears every tab"
    with scenarios, test_tabs {
  play(() => {
    tab = open_tab("/")
    join_by_form(tab, "Rose")
    tab.type("What will you call it?", "Sunday Suppers")
    tab.click("Start my scrapbook")
    tab.visit("/")
    expect tab.texts(css(".shelf strong")) == ["Sunday Suppers"]
    open_tab("/").click("Sign out")
    expect tab.is_visible("Sign in") and not tab.is_visible("Sunday Suppers")
  })
}

test "starting a second scrapbook doesn't replace the first" with scenarios {
  play(() => {
    rose = joined("Rose")
    rose.send(Server.books.start("UTC", Cover { title: "First" }))
    expect rose.send(Server.books.start("UTC", Cover { title: "Second" })) fails e
      and e.message == "You've already started a scrapbook."
    expect rose.send(Server.books.shelf()).own?.cover.title == "First"
  })
}
