// The field in which she marks what an item refers to. A reference that's lost there gives the item
// to the very people whom the other one is kept from.
import test_tabs { BrowserTab, css, role, wait }
import server/scenarios
import ./helpers { edition, id_of, own_titles, titles }
import ./items { Details }
import ./main { play }
import ./sample { Family, sample_family }

with scenarios, test_tabs

const field = "Does it refer to other items?"
const advice = "Pick an item from the list, or clear this field."

fn saved(family: Family, title: Str) -> Details {
  family.rose.send(Server.items.one(id_of(family.rose, title))).details
}

// A new item for the whole family, which is ready to add.
fn begin_parking(family: Family) -> BrowserTab {
  tab = family.rose.open_tab("/items/new")
  tab.type("Title", "Where to park")
  tab.type("Your words", "Behind the barn.")
  tab.click("The whole family")
  tab
}

test "a reference that's typed but not picked stops the save, until she picks it" {
  play(() => {
    family = sample_family()
    tab = begin_parking(family)
    tab.type(field, "Tom's fiftieth")
    tab.press("tab")
    tab.click("Add to my book")
    expect not own_titles(family.rose).has("Where to park")
    expect tab.texts(css(".references .field-error")) == [advice]
    expect tab.value("Title") == "Where to park" and tab.value("Your words") == "Behind the barn."
    expect tab.is_checked("The whole family") and tab.value(field) == "Tom's fiftieth"

    tab.click(field)
    tab.click(role(:option, "Tom's fiftieth"))
    expect not tab.is_visible(advice)
    tab.click("Add to my book")
    expect titles(edition(family.maya, family.book)).has("Where to park")
    expect edition(family.tom, family.book).contents.index.map(it => "{it.title} {it.page}")
      == ["The night of the flood 1", "Plum cake 2", "When to prune 3"]

    tab.close()
    wait(19 * 24h)
    expect titles(edition(family.tom, family.book)).has("Where to park")
  })
}

test "no key or button saves an edit while the field has words, but a space doesn't count" {
  play(() => {
    family = sample_family()
    was = saved(family, "When to prune")
    tab = family.rose.open_tab("/items/{id_of(family.rose, "When to prune")}")
    tab.type("Your words", "Plums in August.")
    tab.type(field, "Tom 50")
    tab.press("enter")
    tab.press_in("Title", "enter")
    tab.click("Save")
    expect saved(family, "When to prune") == was

    tab.type(field, " ")
    tab.click("Save")
    expect saved(family, "When to prune") == Details { ..was, body: "Plums in August." }
  })
}

test "Enter in the empty field doesn't add an item" {
  play(() => {
    family = sample_family()
    tab = begin_parking(family)
    tab.press_in(field, "enter")
    expect not own_titles(family.rose).has("Where to park") and tab.address() == "/items/new"
  })
}

test "a title with stray spaces is offered, and Enter marks it" {
  play(() => {
    tab = begin_parking(sample_family())
    tab.type(field, each("Tom's fiftieth ", " Tom's fiftieth", "Tom's  fiftieth"))
    expect tab.texts(role(:option)) == ["Tom's fiftieth"]
    tab.press("enter")
    expect tab.value(field) == "" and tab.address() == "/items/new"
    expect tab.texts(css(".standing"))
      == ["Hidden along with “Tom's fiftieth”", "Can read it", "Can read it"]
  })
}

test "a time zone with stray spaces is offered" {
  play(() => {
    tab = sample_family().rose.open_tab("/items/cover")
    tab.type("Surprises open at midnight in", each("Pago Pago ", " Pago Pago", "Pago  Pago"))
    expect tab.texts(role(:option)) == ["Pacific/Pago Pago"]
  })
}
