// A keeper shares her device, and the browser's history outlasts her signing out. It keeps each
// page's address and title.
import test_tabs { BrowserTab, css, wait }
import server/scenarios
import ./main { play }
import ./sample { sample_family }

with scenarios, test_tabs

fn history_has(tab: BrowserTab, word: Str) -> Bool {
  "{tab.title()} {tab.address()}".lower_ascii().contains(word)
}

test "editing a secret, or searching for it, leaves nothing of it in the history" {
  play(() => {
    family = sample_family()
    tab = family.rose.open_tab("/items")
    tab.click("Edit Tom's fiftieth")
    expect tab.texts(css("h1")) == ["Tom's fiftieth"]
    expect not history_has(tab, "fiftieth") and not history_has(tab, "orchard")

    for (address, word, found) in [
      ("/who-sees-what", "fiftieth", "tbody a"),
      ("/books/{family.book}", "orchard", ".entry-title"),
      ("/preview/{family.maya_id}", "orchard", ".entry-title"),
    ] {
      tab.visit(address)
      tab.type(css("input[type=search]"), word)
      tab.press("enter")
      wait(2s)
      expect tab.texts(css(found)) == ["Tom's fiftieth"]
      expect not history_has(tab, "fiftieth") and not history_has(tab, "orchard")
      tab.click(css(found, text: "Tom's fiftieth"))
      expect not history_has(tab, "fiftieth") and not history_has(tab, "orchard")
    }
  })
}
