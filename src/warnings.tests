// The keeper is warned of a surprise that won't arrive: in the editor, her list and the chart.
import test_tabs { BrowserTab, css, in_row, role }
import server/scenarios
import ./editions
import ./helpers { march, titles }
import ./main { play }
import ./sample { Family, sample_family }

with scenarios, test_tabs

const watch = "Dad's watch"

// Fills in the editor for a new item that's for these relatives, and a surprise until March 20.
fn begin_watch(family: Family, names: [Str], refers_to: [Str]) -> BrowserTab {
  tab = family.rose.open_tab("/items/new")
  tab.type("Title", watch)
  tab.type("Your words", "It still keeps time.")
  for target in ["Certain relatives", "It's a surprise for someone"] { tab.click(target) }
  for name in names {
    tab.click("For {name}")
    tab.click("Keep it from {name}")
  }

  tab.type("Until (optional)", "2027-03-20")
  for title in refers_to {
    tab.type("Does it refer to other items?", title)
    tab.click(role(:option, title))
  }

  tab
}

fn open_editor(tab: BrowserTab, title: Str) {
  tab.visit("/items")
  tab.click("Edit {title}")
}

// The editor has these warnings of the watch, and once she saves, so do the list and the chart.
fn save_with_warnings(tab: BrowserTab, expected: [Text]) {
  expect tab.texts(css(".miss")) == expected
  tab.click(css("form button.primary"))
  expect tab.address() == "/items" and tab.texts(in_row(watch, css(".miss"))) == expected
  tab.visit("/who-sees-what")
  expect tab.texts(in_row(watch, css(".miss"))) == expected
}

fn toms_birthday_has(family: Family, title: Str) -> Bool {
  titles(family.rose.send(Server.editions.preview(family.tom_id, march(20)))).has(title)
}

test "she's warned that a surprise refers to what its reader can't have, until he can" {
  play(() => {
    family = sample_family()
    tab = begin_watch(family, ["Tom"], ["My mother's ring"])
    save_with_warnings(tab, ["Won't reach Tom, because it leads to “My mother's ring”"])
    expect not toms_birthday_has(family, watch)

    open_editor(tab, "My mother's ring")
    tab.click("For Tom")
    tab.click("Save")
    open_editor(tab, watch)
    save_with_warnings(tab, [])
    expect toms_birthday_has(family, watch)
  })
}
