// The field in which she marks what an item refers to. A reference that's lost there gives the item
// to the very people whom the other one is kept from.
import random { Rng }
import test_tabs { BrowserTab, css, role, wait }
import server/scenarios
import ./helpers { edition, erase, id_of, own_titles, saved, story, titles, write }
import ./items { Details }
import ./main { play }
import ./page_helpers { open_editor }
import ./sample { Family, sample_family }

with scenarios, test_tabs

const field = "Does it refer to other items?"
const advice = "Pick an item from the list, or clear this field."

// A new item for the whole family, which is ready to add.
fn begin_parking(family: Family) -> BrowserTab {
  tab = family.rose.open_tab("/items/new")
  tab.type("Title", "Where to park")
  tab.type("Your words", "Behind the barn.")
  tab.click("The whole family")
  tab
}

test "a reference that's typed but not picked stops the save, until she picks it" {
  play(() => {
    family = sample_family()
    tab = begin_parking(family)
    tab.type(field, "Tom's fiftieth")
    tab.press("tab")
    tab.click("Add to my book")
    expect not own_titles(family.rose).has("Where to park")
    expect tab.texts(css(".references .field-error")) == [advice]
    expect tab.value("Title") == "Where to park" and tab.value("Your words") == "Behind the barn."
    expect tab.is_checked("The whole family") and tab.value(field) == "Tom's fiftieth"

    tab.click(field)
    tab.click(role(:option, "Tom's fiftieth"))
    expect not tab.is_visible(advice)
    tab.click("Add to my book")
    expect titles(edition(family.maya, family.book)).has("Where to park")
    expect edition(family.tom, family.book).contents.index.map(it => "{it.title} {it.page}")
      == ["The night of the flood 1", "Plum cake 2", "When to prune 3"]

    tab.close()
    wait(19 * 24h)
    expect titles(edition(family.tom, family.book)).has("Where to park")
  })
}

test "no key or button saves an edit while the field has words, but a space doesn't count" {
  play(() => {
    family = sample_family()
    was = saved(family.rose, "When to prune")
    tab = open_editor(family.rose, "When to prune")
    tab.type("Your words", "Plums in August.")
    tab.type(field, "Tom 50")
    tab.press("enter")
    tab.press_in("Title", "enter")
    tab.click("Save")
    expect saved(family.rose, "When to prune") == was

    tab.type(field, " ")
    tab.click("Save")
    expect saved(family.rose, "When to prune") == Details { ..was, body: "Plums in August." }
  })
}

test "Enter in the empty field doesn't add an item" {
  play(() => {
    family = sample_family()
    tab = begin_parking(family)
    tab.press_in(field, "enter")
    expect not own_titles(family.rose).has("Where to park") and tab.address() == "/items/new"
  })
}

test "a title with stray spaces is offered, and Enter marks it" {
  play(() => {
    tab = begin_parking(sample_family())
    tab.type(field, each("Tom's fiftieth ", " Tom's fiftieth", "Tom's  fiftieth"))
    expect tab.texts(role(:option)) == ["Tom's fiftieth"]
    tab.press("enter")
    expect tab.value(field) == "" and tab.address() == "/items/new"
    expect tab.texts(css(".standing"))
      == ["Hidden along with “Tom's fiftieth”", "Can read it", "Can read it"]
  })
}

test "a time zone with stray spaces is offered" {
  play(() => {
    tab = sample_family().rose.open_tab("/items/cover")
    tab.type("Surprises open at midnight in", each("Pago Pago ", " Pago Pago", "Pago  Pago"))
    expect tab.texts(role(:option)) == ["Pacific/Pago Pago"]
  })
}

test "a draft comes back with the references that she picked, and not what she only typed" {
  play(() => {
    family = sample_family()
    tab = open_editor(family.rose, "When to prune")
    tab.type("Your words", "Plums in August.")
    tab.type(field, "Plum cake")
    tab.click(role(:option, "Plum cake"))
    tab.type(field, "Tom 50")
    tab.reload()
    expect tab.value("Your words") == "Plums in August." and tab.is_visible("Remove: Plum cake")
    expect tab.value(field) == ""

    tab.click("Save")
    pruning = saved(family.rose, "When to prune")
    expect pruning.body == "Plums in August."
    expect pruning.sharing.refers_to == [id_of(family.rose, "Plum cake")]
  })
}

test "a reference to an item that's deleted meanwhile is refused, until she takes it off" {
  play(() => {
    family = sample_family()
    tab = family.rose.open_tab("/items/new")
    tab.type("Title", "Jam")
    tab.type("Your words", "Plums.")
    tab.type(field, "Diary")
    tab.click(role(:option, "Diary"))
    erase(family.rose, id_of(family.rose, "Diary"))
    wait(3s)
    expect tab.is_visible("Remove: A deleted item")
    tab.click("Add to my book")
    expect tab.texts(css(".form-error")) == ["An item that this refers to has been deleted."]
    expect not own_titles(family.rose).has("Jam")

    tab.click("Remove: A deleted item")
    tab.click("Add to my book")
    expect saved(family.rose, "Jam").sharing.refers_to.is_empty()
  })
}

// ## Whatever she does

const blanks: List<Text> = ["", " ", "  ", "\u{a0}", " \u{3000}"]
const searches: List<Text> = ["Tom's fiftieth", "Tom 50", "cake", "e", "?", "עוגה"]

// Takes a step in or around the field. None of these may save.
fn fiddle(tab: BrowserTab, edit dice: Rng) {
  blank = blanks[dice.below(blanks.size)]
  match dice.below(8) {
    0 | 1 => tab.type(field, searches[dice.below(searches.size)] + blank)
    2 => tab.type(field, blank)
    3 | 4 => tab.press_in(field, ["enter", "shift+enter", "ctrl+enter"][dice.below(3)])
    5 => tab.press_in(field, ["tab", "escape", "backspace", "down"][dice.below(4)])
    6 => if tab.count(role(:option)) > 0 { tab.click(css("[role=option]:first-of-type")) }
    else => if tab.count(role(:option)) == 0 and tab.is_visible("Refer to Diary") {
      tab.click("Refer to Diary")
    }
  }
}

test "an item is saved exactly when the field is blank, and refers to just what it shows" {
  set_time_limit(3m)
  seed = each(0..6)
  play(() => {
    var dice = random.new(seed)
    family = sample_family()
    (rose, others) = (family.rose, own_titles(family.rose))
    tab = rose.open_tab("/items")
    for round in 0..4 {
      (title, is_new) = ("Take {round}", round % 2 == 0)
      tab.visit("/items/{if is_new { "new" } else { id_of(rose, "Take {round - 1}") }}")
      tab.type("Title", title)
      tab.type("Your words", "It's in my diary.")
      while not own_titles(rose).has(title) {
        for _ in 0..3 { fiddle(tab, edit dice) }
        expect not own_titles(rose).has(title)

        (typed, marked) = (tab.value(field), others.filter(it => tab.is_visible("Remove: {it}")))
        tab.focus("Title")
        wait(1s)
        if dice.below(2) == 0 {
          tab.press("enter")
        } else {
          tab.click(if is_new { "Add to my book" } else { "Save" })
        }

        if typed.chars.all(it => it.is_space()) {
          expect saved(family.rose, title).sharing.refers_to.sorted()
            == marked.map(it => id_of(rose, it)).sorted()
        } else {
          expect not own_titles(rose).has(title)
          expect tab.is_visible(advice) and tab.value(field) == typed
        }
      }
    }
  })
}

fn spaced_out(words: Str, edit dice: Rng) -> Text {
  var text = copy blanks[dice.below(blanks.size)]
  for word in words.words() { text += word + blanks[1 + dice.below(blanks.size - 1)] }
  text
}

test "spaces don't change what's offered, whether they're in the search or in a title" {
  set_time_limit(3m)
  seed = each(0..3)
  play(() => {
    var dice = random.new(seed)
    family = sample_family()
    _ = write(family.rose, story(spaced_out("Night of the hens", edit dice)))
    tab = family.rose.open_tab("/items/new")
    for (words, count) in [("night of the", 2), ("plum cake", 1), ("plumcake", 0), ("", 9)] {
      tab.type(field, spaced_out(words, edit dice) + " ")
      expect tab.count(role(:option)) == count
    }

    tab.visit("/items/cover")
    tab.type("Surprises open at midnight in", spaced_out("port of spain", edit dice))
    expect tab.texts(role(:option)) == ["America/Port of Spain"]
  })
}
