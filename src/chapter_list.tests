// Arranging chapters on the keeper's list.
import test_tabs { BrowserTab, css, in_row, role, wait }
import server/scenarios
import ./editions { Edition }
import ./helpers { arrangement, chapters_in, edition, id_of, rewrite, story }
import ./main { play }
import ./sample { Family, sample_chapters }

with scenarios, test_tabs

pub fn list_of(chapter_title: Str) -> Text { css(`ul[aria-label="` + chapter_title + `"]`) }

fn rows_in(tab: BrowserTab, chapter_title: Str) -> List<Text> {
  tab.texts(css(`ul[aria-label="` + chapter_title + `"] .item h2`))
}

// Lifts an item by the keyboard, presses these keys, and drops it.
pub fn carry(tab: BrowserTab, title: Str, keys: [Str]) {
  tab.focus(in_row(title, css("button")))
  tab.press("space")
  for key in keys { tab.press(key) }
  tab.press("space")
}

fn question(tab: BrowserTab) -> Text? { tab.texts(css("dialog.confirm h2")).first() }

fn all_editions(family: Family) -> List<Edition> {
  [family.tom, family.maya, family.rose].map(reader => edition(reader, family.book))
}

test "her list has each chapter's items, and says who sees it today" {
  play(() => {
    tab = sample_chapters().rose.open_tab("/items")
    expect tab.texts(css(".naming h2"))
      == ["Early days", "The party", "Private", "Kitchen", "Someday"]
    expect rows_in(tab, "In no chapter") == ["When to prune"]
    expect rows_in(tab, "Kitchen") == ["Plum cake", "Birthday pie"]
    expect tab.texts(css(".seen-by")) == [
      "Seen today by Tom, Maya, and Walter",
      "Seen today by Maya and Walter",
      "No relative sees it today",
      "Seen today by Tom, Maya, and Walter",
      "No relative sees it today",
    ]
  })
}

test "she's asked before a drag shows Tom a chapter, and nothing moves unless she agrees" {
  play(() => {
    family = sample_chapters()
    tab = family.rose.open_tab("/items")
    (screen, editions) = (tab.screen(), all_editions(family))
    carry(tab, "When to prune", ["right", "right"])
    expect question(tab) == "Show the chapter “The party” to Tom?"
    tab.click("Cancel")
    wait(5s)
    expect rows_in(tab, "In no chapter") == ["When to prune"] and all_editions(family) == editions
    tab.reload()
    expect tab.screen() == screen

    carry(tab, "When to prune", ["right", "right"])
    tab.click("Move and show it")
    expect rows_in(tab, "The party") == ["When to prune", "Tom's fiftieth", "A toast"]
    toms = edition(family.tom, family.book)
    expect chapters_in(toms)
      == ["1. Early days, page 1", "2. The party, page 3", "3. Kitchen, page 4"]
    expect toms.contents.index.filter(it => it.chapter?.number == 2).map(it => it.title)
      == ["When to prune"]
  })
}

test "the pointer takes an item to any place, into an empty chapter, and out of them all" {
  set_time_limit(120s)
  play(() => {
    rose = sample_chapters().rose
    tab = rose.open_tab("/items")
    tab.resize(each(1280, 390), 2400)
    diary = in_row("Diary", css("button"))
    tab.drag(diary, list_of("Someday"))
    expect arrangement(rose)[3..]
      == ["Private: ", "Kitchen: Plum cake, Birthday pie", "Someday: Diary"]
    tab.drag(in_row("When to prune", css("button")), list_of("Early days"))
    expect arrangement(rose)[0] == "" and rows_in(tab, "Early days").size == 3
    tab.drag(diary, list_of("In no chapter"))
    expect arrangement(rose)[0] == "Diary" and question(tab) is none
    expect not tab.overflows_horizontally(css("html"))
  })
}

test "a move that's still on its way counts in the next question, and both are saved" {
  play(() => {
    rose = sample_chapters().rose
    tab = rose.open_tab("/items")
    tab.set_network(:late_request(5s))
    carry(tab, "Plum cake", ["left", "left", "left"])
    expect question(tab) is none and rows_in(tab, "Early days")[0] == "Plum cake"
    expect tab.is_focused(in_row("Plum cake", css("button")))
    carry(tab, "When to prune", ["right", "right", "right", "right"])
    expect question(tab) == "Show the chapter “Kitchen” to Tom?"
    tab.click("Move and show it")
    wait(15s)
    expect arrangement(rose)[4] == "Kitchen: When to prune, Birthday pie"
  })
}

test "a screen that's out of date can't show a chapter without asking" {
  play(() => {
    rose = sample_chapters().rose
    tab = rose.open_tab("/items")
    tab.set_network(:late_request(5s))
    carry(tab, "Diary", ["left"])
    rewrite(rose, id_of(rose, "Diary"), story("Diary", chapter_id: id_of(rose, "Private")))
    wait(10s)
    expect tab.has_text(css("body"), "would now show the chapter to Tom")
    expect rows_in(tab, "Private") == ["Diary"] and arrangement(rose)[3] == "Private: Diary"
  })
}
