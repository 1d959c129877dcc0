// Chapters in the editor and the chart.
import test_tabs { BrowserTab, css, in_row }
import server/scenarios { TestClient }
import ./editions
import ./helpers { arrangement, chapters_in, edition, id_of, saved }
import ./main { play }
import ./page_helpers { carry, open_editor }
import ./sample { Family, sample_chapters }
import ./family

with scenarios, test_tabs

test "a new item starts in no chapter, and goes last in the one that she chooses" {
  play(() => {
    rose = sample_chapters().rose
    tab = rose.open_tab("/items/new")
    expect tab.value("Chapter") == ""
    tab.type("Title", "Jam")
    tab.type("Your words", "Plums.")
    tab.click("The whole family")
    tab.type("Chapter", "The party")
    tab.reload()
    expect tab.texts(css(".forecast p")) == ["Tom will get the chapter “The party”."]
    tab.click("Add to my book")
    expect arrangement(rose)[2] == "The party: Tom's fiftieth, A toast, Jam"

    tab.click("Edit Jam")
    tab.type("Chapter", "No chapter")
    expect tab.texts(css(".forecast p")) == ["Tom will lose the chapter “The party”."]
    tab.click("Save")
    expect arrangement(rose)[0] == "When to prune, Jam"
  })
}

test "she's told of each chapter that a relative would lose, through references too" {
  play(() => {
    Family { rose, tom, book, .. } = sample_chapters()
    tab = open_editor(rose, "The night of the flood")
    for target in ["Certain relatives", "For Maya"] { tab.click(target) }
    expect tab.texts(css(".forecast p")) == [
      "Tom will also lose “Plum cake”.",
      "Tom will lose the chapters “Early days” and “Kitchen”.",
      "Walter will also lose “Plum cake”.",
      "Walter will lose the chapter “Early days”.",
    ]

    tab.click("Save")
    toms = edition(tom, book)
    expect toms.contents.pages.size == 1 and chapters_in(toms).is_empty()
    expect not tom.open_tab("/books/{book}").screen().contains("Chapter")
    walters = Server.editions.preview(rose.send(Server.family.list())[2].id, none)
    expect chapters_in(rose.send(walters)) == ["1. The party, page 2", "2. Kitchen, page 3"]
  })
}

test "if the chapter that she chose is deleted, nothing is saved until she picks again" {
  play(() => {
    rose = sample_chapters().rose
    (editor, is_following) = (open_editor(rose, "Diary"), each(true, false))
    editor.type("Your words", "One day.")
    editor.type("Chapter", "Someday")
    if not is_following { editor.hide() }
    rose.open_tab("/items").click("Delete Someday")
    editor.show()
    for _ in 0..2 {
      editor.click("Save")
      expect editor.has_text(css(".form-error"), "The chapter that you chose has been deleted.")
      expect editor.is_visible("Choose another, or none, before you save.")
      expect editor.value("Your words") == "One day." and saved(rose, "Diary").body == "Not yet."
    }

    (choice, at, expected) = each(
      ("No chapter", 0, "When to prune, Diary"),
      ("Kitchen", 4, "Kitchen: Plum cake, Birthday pie, Diary"),
    )
    editor.type("Chapter", choice)
    editor.click("Save")
    expect saved(rose, "Diary").body == "One day." and arrangement(rose)[at] == expected
  })
}

test "saving an item's words leaves it where another tab has dragged it" {
  play(() => {
    rose = sample_chapters().rose
    (editor, types_first) = (open_editor(rose, "Plum cake"), each(false, true))
    if types_first { editor.type("Your words", "Thirteen plums.") }
    editor.hide()
    carry(rose.open_tab("/items"), "Plum cake", ["left", "left", "left"])
    editor.show()
    if types_first {
      // A chapter decides who gets a title, so she's stopped once to see that it has changed.
      editor.click("Save")
      expect editor.value("Chapter") == id_of(rose, "Early days")
    } else {
      editor.type("Your words", "Thirteen plums.")
    }

    editor.click("Save")
    expect saved(rose, "Plum cake").body == "Thirteen plums."
    expect arrangement(rose)[1] == "Early days: Plum cake, The night of the flood, My mother's ring"
  })
}

test "the chart names each item's chapter, in her order" {
  play(() => {
    tab = sample_chapters().rose.open_tab("/who-sees-what")
    expect tab.texts(css("thead th")) == ["Item", "Chapter", "Tom", "Maya", "Walter"]
    expect tab.texts(css("tbody td:nth-child(2)")) == [
      "None", "Early days", "Early days", "The party", "The party", "Private", "Kitchen", "Kitchen",
    ]
    expect tab.texts(in_row("Plum cake", css("td")))[1] == "Kitchen"
  })
}
