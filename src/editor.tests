// Writing and changing items through the page.
import calls { Seen }
import test_tabs { BrowserTab, css, role, wait }
import server/scenarios
import ../share/sharing { Sharing, Surprise }
import ./helpers { edition, id_of, keeper, march, own_titles, rewrite, saved, story, titles, write }
import ./items { Details }
import ./main { play }
import ./page_helpers { open_editor }
import ./sample { Family, sample_family }
import ./family

with scenarios, test_tabs

fn begin(tab: BrowserTab, title: Str, words: Str) {
  tab.type("Title", title)
  tab.type("Your words", words)
}

test "a new item is saved as it was entered" {
  play(() => {
    family = sample_family()
    tab = family.rose.open_tab("/items")
    tab.click("Write something")
    tab.click("Recipe")
    begin(tab, "Jam", "Better than the plum cake.")
    tab.type("When or where (optional)", "1971")
    tab.click("Refer to Plum cake")
    tab.type("Does it refer to other items?", "prune")
    tab.click(role(:option, "When to prune"))
    for target in [
      "Certain relatives",
      "For Tom",
      "For Maya",
      "It's a surprise for someone",
      "Keep it from Maya",
    ] {
      tab.click(target)
    }

    tab.type("Until (optional)", "2027-03-09")
    tab.click("Add to my book")
    expect tab.address() == "/items"
    sharing = Sharing {
      audience: :chosen([family.tom_id, family.maya_id]),
      surprise: Surprise { kept_from: [family.maya_id], until: march(9) },
      refers_to: [id_of(family.rose, "Plum cake"), id_of(family.rose, "When to prune")],
    }

    expect saved(family.rose, "Jam") == Details {
      kind: :recipe,
      title: "Jam",
      caption: "1971",
      body: "Better than the plum cake.",
      sharing,
    }
  })
}

test "a new item is hers alone until she says otherwise, and is added once on a bad network" {
  play(() => {
    rose = keeper()
    tab = rose.open_tab("/items/new")
    begin(tab, "Draft", "Not finished.")
    tab.reload()
    expect tab.value("Your words") == "Not finished."
    tab.set_network(each(:lost_request(1), :lost_reply(1), :repeat(5s)))
    tab.click("Add to my book")
    wait(45s)
    expect rose.send(Server.items.outline()).items.map(item => item.sharing.audience)
      == [:keeper_only]
  })
}

test "a day that has passed is explained, and what she wrote stays" {
  play(() => {
    tab = sample_family().rose.open_tab("/items/new")
    begin(tab, "Letter", "Happy birthday!")
    for target in ["The whole family", "It's a surprise for someone", "Keep it from Tom"] {
      tab.click(target)
    }

    tab.type("Until (optional)", "2026-06-01")
    tab.click("Add to my book")
    expect tab.has_text(css("form"), "That day has already come")
    expect tab.value("Your words") == "Happy birthday!"
  })
}

test "mending a word on one device doesn't uncover what another has just hidden" {
  play(() => {
    family = sample_family()
    id = id_of(family.rose, "When to prune")
    tab = family.rose.open_tab("/items/{id}")
    tab.type("Your words", "Plums in August.")
    var hidden = saved(family.rose, "When to prune")
    hidden.sharing.audience = :keeper_only
    tab.hide()
    rewrite(family.rose, id, hidden)
    tab.show()
    tab.click("Save")
    expect saved(family.rose, "When to prune") == hidden
    tab.click("Save")
    expect saved(family.rose, "When to prune") == Details { ..hidden, body: "Plums in August." }
  })
}

test "an item is deleted after a question, unless another refers to it" {
  play(() => {
    family = sample_family()
    tab = family.rose.open_tab("/items")
    tab.click("Edit A toast")
    tab.click("Delete this item")
    tab.click("Delete")
    expect tab.has_text(css("body"), "“Birthday pie” refers to this item.")
    tab.visit("/items/{id_of(family.rose, "Diary")}")
    tab.click("Delete this item")
    tab.click("Delete")
    expect tab.address() == "/items" and tab.count(css(".item")) == 7
    expect not own_titles(family.rose).has("Diary")
  })
}

test "the editor says who would read an item, and what else saving it would show or hide" {
  play(() => {
    family = sample_family()
    tab = open_editor(family.rose, "Tom's fiftieth")
    expect tab.texts(css(".forecast b")) == ["Tom", "Maya", "Walter"]
    expect tab.texts(css(".standing"))
      == ["A surprise until Mar 20, 2027", "Can read it", "Can read it"]
    expect tab.count(css(".forecast p")) == 0

    for target in ["It's a surprise for someone", "Certain relatives", "For Tom", "For Maya"] {
      tab.click(target)
    }

    expect tab.texts(css(".standing")) == ["Can read it", "Can read it", "Not for them"]
    expect tab.texts(css(".forecast p")) == [
      "Tom will also get “A toast” and “Birthday pie”.",
      "Walter will also lose “A toast” and “Birthday pie”.",
    ]

    tab.visit("/items/new")
    begin(tab, "Candles", "Fifty of them, on the birthday pie.")
    tab.click("The whole family")
    tab.click("Refer to Birthday pie")
    expect tab.texts(css(".standing"))
      == ["Hidden along with “Birthday pie”", "Can read it", "Can read it"]
  })
}

test "she's warned of a surprise that could never reach its reader" {
  play(() => {
    tab = sample_family().rose.open_tab("/items/new")
    tab.click("It's a surprise for someone")
    tab.click("Keep it from Tom")
    expect tab.has_text(css("form"), "It will never reach Tom")
    tab.click("The whole family")
    expect not tab.has_text(css("form"), "It will never reach")
  })
}

test "Cancel asks before it throws her words away" {
  play(() => {
    tab = keeper().open_tab("/items/new")
    begin(tab, "The flood", "It had rained for nine days.")
    tab.click("Cancel")
    tab.click("Keep writing")
    expect tab.value("Your words") == "It had rained for nine days."
    tab.click("Cancel")
    tab.click("Throw it away")
    tab.click("Write something")
    expect tab.value("Your words") == ""
    tab.click("Cancel")
    expect tab.address() == "/items"
  })
}

test "Cancel only asks about a saved item if she has changed it, and leaves it as it was" {
  play(() => {
    family = sample_family()
    (tab, was) = (family.rose.open_tab("/items"), saved(family.rose, "When to prune"))
    tab.click("Edit When to prune")
    tab.click("Cancel")
    expect tab.address() == "/items" and tab.count(css("dialog")) == 0

    tab.click("Edit When to prune")
    tab.type("Your words", "Plums in August.")
    tab.click("Cancel")
    expect tab.is_visible("Throw away what you haven't saved?")
    tab.click("Keep writing")
    expect tab.value("Your words") == "Plums in August."
    tab.click("Cancel")
    tab.click("Throw it away")
    expect tab.address() == "/items"
    tab.click("Edit When to prune")
    expect tab.value("Your words") == was.body and saved(family.rose, "When to prune") == was
  })
}

test "an item for a relative who's removed meanwhile is refused, until she unticks them" {
  play(() => {
    Family { rose, tom, maya, book, .. } = sample_family()
    tab = rose.open_tab("/items/new")
    begin(tab, "Jam", "Plums.")
    for target in ["Certain relatives", "For Tom", "For Walter"] { tab.click(target) }
    walter = rose.send(Server.family.list())[2]
    rose.send(Server.family.remove(Seen.of(walter)))
    wait(3s)
    expect tab.is_checked("A removed relative")
    tab.click("Add to my book")
    expect tab.texts(css(".form-error"))
      == ["A relative who you ticked has been removed from your book."]
    expect not own_titles(rose).has("Jam")

    tab.click("A removed relative")
    tab.click("Add to my book")
    expect titles(edition(tom, book)).last() == "Jam" and not titles(edition(maya, book)).has("Jam")
  })
}

test "she can tell which of two items with one title she's marking" {
  play(() => {
    family = sample_family()
    _ = write(family.rose, story("Letter"))
    secret = write(family.rose, story("Letter", :chosen([family.maya_id])))
    tab = family.rose.open_tab("/items/new")
    begin(tab, "Hint", "As my letter says, look in the tin.")
    tab.click("The whole family")
    expect tab.texts(css(".mention span")) == [
      "Your words mention “Letter” (no. 9, for the whole family).",
      "Your words mention “Letter” (no. 10, for Maya).",
    ]

    tab.click("Refer to Letter (no. 10, for Maya)")
    tab.click("Add to my book")
    expect saved(family.rose, "Hint").sharing.refers_to == [secret]
  })
}
