// Arranging chapters on the keeper's list.
import test_tabs { BrowserTab, css, in_row, role, wait }
import server/scenarios
import ./bookmarks
import ./books
import ./chapters
import ./editions { Edition }
import ./helpers {
  add_chapter, arrangement, chapter_titles, chapters_in, edition, erase, id_of, rewrite, story,
}
import ./items
import ./main { play }
import ./page_helpers { carry, rename_by_form }
import ./sample { Family, sample_chapters }

with scenarios, test_tabs

fn list_of(chapter_title: Str) -> Text { css(`ul[aria-label="` + chapter_title + `"]`) }

fn rows_in(tab: BrowserTab, chapter_title: Str) -> List<Text> {
  tab.texts(css(`ul[aria-label="` + chapter_title + `"] .item h2`))
}

fn question(tab: BrowserTab) -> Text? { tab.texts(css("dialog.confirm h2")).first() }

fn all_editions(family: Family) -> List<Edition> {
  [family.tom, family.maya, family.rose].map(reader => edition(reader, family.book))
}

test "her list has each chapter's items, and says who sees it today" {
  play(() => {
    tab = sample_chapters().rose.open_tab("/items")
    expect tab.texts(css(".naming h2"))
      == ["Early days", "The party", "Private", "Kitchen", "Someday"]
    expect rows_in(tab, "In no chapter") == ["When to prune"]
    expect rows_in(tab, "Kitchen") == ["Plum cake", "Birthday pie"]
    expect tab.texts(css(".seen-by")) == [
      "Seen today by Tom, Maya, and Walter",
      "Seen today by Maya and Walter",
      "No relative sees it today",
      "Seen today by Tom, Maya, and Walter",
      "No relative sees it today",
    ]
  })
}

test "she's asked before a drag shows Tom a chapter, and nothing moves unless she agrees" {
  play(() => {
    family = sample_chapters()
    tab = family.rose.open_tab("/items")
    (screen, editions) = (tab.screen(), all_editions(family))
    carry(tab, "When to prune", ["right", "right"])
    expect question(tab) == "Show the chapter “The party” to Tom?"
    tab.click("Cancel")
    wait(5s)
    expect rows_in(tab, "In no chapter") == ["When to prune"] and all_editions(family) == editions
    tab.reload()
    expect tab.screen() == screen

    carry(tab, "When to prune", ["right", "right"])
    tab.click("Move and show it")
    expect rows_in(tab, "The party") == ["When to prune", "Tom's fiftieth", "A toast"]
    toms = edition(family.tom, family.book)
    expect chapters_in(toms)
      == ["1. Early days, page 1", "2. The party, page 3", "3. Kitchen, page 4"]
    expect toms.contents.index.filter(it => it.chapter?.number == 2).map(it => it.title)
      == ["When to prune"]
  })
}

test "the pointer takes an item to any place, into an empty chapter, and out of them all" {
  set_time_limit(120s)
  play(() => {
    rose = sample_chapters().rose
    tab = rose.open_tab("/items")
    tab.resize(each(1280, 390), 2400)
    diary = in_row("Diary", css("button"))
    tab.drag(diary, list_of("Someday"))
    expect arrangement(rose)[3..]
      == ["Private: ", "Kitchen: Plum cake, Birthday pie", "Someday: Diary"]
    tab.drag(in_row("When to prune", css("button")), list_of("Early days"))
    expect arrangement(rose)[0] == "" and rows_in(tab, "Early days").size == 3
    tab.drag(diary, list_of("In no chapter"))
    expect arrangement(rose)[0] == "Diary" and question(tab) is none
    expect not tab.overflows_horizontally(css("html"))
  })
}

test "a move that's still on its way counts in the next question, and both are saved" {
  play(() => {
    rose = sample_chapters().rose
    tab = rose.open_tab("/items")
    tab.set_network(:late_request(5s))
    carry(tab, "Plum cake", ["left", "left", "left"])
    expect question(tab) is none and rows_in(tab, "Early days")[0] == "Plum cake"
    expect tab.is_focused(in_row("Plum cake", css("button")))
    carry(tab, "When to prune", ["right", "right", "right", "right"])
    expect question(tab) == "Show the chapter “Kitchen” to Tom?"
    tab.click("Move and show it")
    wait(15s)
    expect arrangement(rose)[4] == "Kitchen: When to prune, Birthday pie"
  })
}

test "a screen that's out of date can't show a chapter without asking" {
  play(() => {
    rose = sample_chapters().rose
    tab = rose.open_tab("/items")
    tab.set_network(:late_request(5s))
    carry(tab, "Diary", ["left"])
    rewrite(rose, id_of(rose, "Diary"), story("Diary", chapter_id: id_of(rose, "Private")))
    wait(10s)
    expect tab.has_text(css("body"), "would now show the chapter to Tom")
    expect rows_in(tab, "Private") == ["Diary"] and arrangement(rose)[3] == "Private: Diary"
  })
}

fn add(tab: BrowserTab, title: Str) {
  tab.click("Add a chapter")
  tab.type("Its title", title)
  tab.click("Add")
}

fn make_first(tab: BrowserTab, title: Str) {
  tab.click("Move chapters")
  tab.focus(in_row(title, css("dialog button")))
  for key in ["space", "up", "up", "up", "up", "space"] { tab.press(key) }
  tab.click("Done")
}

test "chapters that she moves are in their new order at once, and are then saved in it" {
  play(() => {
    Family { rose, tom, book, .. } = sample_chapters()
    (tab, before) = (rose.open_tab("/items"), chapter_titles(rose))
    tab.set_network(:late_request(5s))
    tab.click("Move chapters")
    for (title, places) in [("Kitchen", 3), ("Someday", 1)] {
      tab.focus(in_row(title, css("dialog button")))
      tab.press("space")
      for _ in 0..places { tab.press("up") }
      tab.press("space")
    }

    order: List<Text> = ["Kitchen", "Early days", "The party", "Someday", "Private"]
    expect tab.texts(css("dialog .chapter-title")) == order and chapter_titles(rose) == before
    wait(15s)
    expect tab.texts(css("dialog .chapter-title")) == order and chapter_titles(rose) == order
    toms = edition(tom, book)
    expect toms.contents.index.filter(it => it.page == 1).map(it => it.title) == ["When to prune"]
    expect chapters_in(toms) == ["1. Kitchen, page 2", "2. Early days, page 3"]
  })
}

// What Tom is told by each query about Rose's book, and when he tries to bookmark what's hidden.
fn replies_to_tom(family: Family) -> List<(Int, Text)> {
  Family { rose, tom, book, tom_id, .. } = family
  replies = [
    tom.post_call(Server.books.shelf()),
    tom.post_call(Server.editions.open(book)),
    tom.post_call(Server.editions.last_written(book)),
    tom.post_call(Server.editions.preview(tom_id, none)),
    tom.post_call(Server.bookmarks.list(book)),
    tom.post_call(Server.bookmarks.set(id_of(rose, "Diary"), book, true)),
    tom.post_call(Server.items.outline()),
  ]
  replies.map(reply => (reply.status(), reply.body))
}

test "she rearranges what's hidden from Tom, and is asked nothing, and he's told nothing new" {
  set_time_limit(120s)
  play(() => {
    family = sample_chapters()
    (tab, replies) = (family.rose.open_tab("/items"), replies_to_tom(family))
    for step in 0..6 {
      match step {
        0 => rename_by_form(tab, "The party", "Tom's surprise party")
        1 => make_first(tab, "Tom's surprise party")
        2 => tab.click("Delete Someday")
        3 => carry(tab, "Diary", ["right"])
        4 => tab.click("Delete Private")
        else => add(tab, "Later")
      }

      expect tab.count(css("dialog")) == 0 and replies_to_tom(family) == replies
    }

    expect arrangement(family.rose) == [
      "When to prune",
      "Tom's surprise party: Tom's fiftieth, A toast",
      "Early days: The night of the flood, My mother's ring",
      "Kitchen: Diary, Plum cake, Birthday pie",
      "Later: ",
    ]
    expect tab.texts(css(".naming h2")) == chapter_titles(family.rose)
    expect chapters_in(edition(family.maya, family.book))[0] == "1. Tom's surprise party, page 2"
  })
}

test "she's told why a title, a 41st chapter or a deletion is refused" {
  set_time_limit(120s)
  play(() => {
    rose = sample_chapters().rose
    tab = rose.open_tab("/items")
    tab.click("Add a chapter")
    for (title, reason) in [
      ("  ", "Enter a title of up to 80 characters."),
      ("é".repeat(81), "Enter a title of up to 80 characters."),
      (" kitchen ", "You already have a chapter with that title."),
    ] {
      tab.type("Its title", title)
      tab.click("Add")
      expect tab.texts(css("dialog .field-error")) == [reason] and tab.value("Its title") == title
    }

    tab.type("Its title", "é".repeat(80))
    tab.click("Add")
    rename_by_form(tab, "Kitchen", "KITCHEN")
    tab.click("Delete Private")
    expect tab.has_text(css("body"), "Only an empty chapter can be deleted.")
    expect chapter_titles(rose)
      == ["Early days", "The party", "Private", "KITCHEN", "Someday", "é".repeat(80)]

    for number in 7..=39 { _ = add_chapter(rose, "Part {number}") }
    add(tab, "Part 40")
    add(tab, "Part 41")
    expect tab.has_text(css("dialog"), "A scrapbook can have up to 40 chapters.")
    expect chapter_titles(rose).last() == "Part 40"
  })
}

test "a folded chapter hides its rows, takes an item at its end, and stays shut while she edits" {
  play(() => {
    rose = sample_chapters().rose
    tab = rose.open_tab("/items")
    tab.click("Items of Kitchen")
    expect rows_in(tab, "Kitchen").is_empty() and rows_in(tab, "Private") == ["Diary"]
    carry(tab, "Diary", ["right"])
    expect arrangement(rose)[4] == "Kitchen: Plum cake, Birthday pie, Diary"
    expect tab.is_focused("Items of Kitchen") and tab.is_visible("3 items")

    tab.click("Edit A toast")
    tab.click("Cancel")
    expect tab.attribute("Items of Kitchen", "aria-expanded") == "false"
    tab.click("Items of Kitchen")
    expect rows_in(tab, "Kitchen") == ["Plum cake", "Birthday pie", "Diary"]
  })
}

fn move_ticked(tab: BrowserTab, chapter_title: Str) {
  tab.click("Move to the end of…")
  tab.click(role(:menuitem, chapter_title))
}

test "ticked items move together in her order, and hidden ones ask nothing and change nothing" {
  play(() => {
    Family { rose, tom, book, .. } = sample_chapters()
    rose.send(Server.chapters.move(id_of(rose, "Kitchen"), id_of(rose, "Early days")))
    (tab, toms) = (rose.open_tab("/items"), edition(tom, book))
    for title in ["My mother's ring", "Birthday pie"] { tab.click("Tick {title}") }
    expect tab.is_visible("2 ticked")
    move_ticked(tab, "The party")
    expect question(tab) is none and not tab.is_visible("Untick all")
    expect rows_in(tab, "The party")
      == ["Tom's fiftieth", "A toast", "Birthday pie", "My mother's ring"]
    expect edition(tom, book) == toms
  })
}

test "she's asked about everyone whom any ticked item would show a chapter, and keeps her ticks" {
  play(() => {
    rose = sample_chapters().rose
    (tab, before) = (rose.open_tab("/items"), arrangement(rose))
    for title in ["Diary", "My mother's ring", "A toast"] { tab.click("Tick {title}") }
    move_ticked(tab, "Someday")
    expect question(tab) == "Show the chapter “Someday” to Maya and Walter?"
    tab.click("Cancel")
    expect arrangement(rose) == before and tab.is_visible("3 ticked")

    erase(rose, id_of(rose, "Diary"))
    wait(5s)
    tab.click("Tick A toast")
    move_ticked(tab, "Someday")
    expect question(tab) == "Show the chapter “Someday” to Maya?"
    tab.click("Move and show it")
    expect arrangement(rose)[5] == "Someday: My mother's ring"

    tab.click("Tick Plum cake")
    move_ticked(tab, "Those in no chapter")
    expect arrangement(rose)[0] == "When to prune, Plum cake"
  })
}
