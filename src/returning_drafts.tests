// A draft that comes back is laid over the item as it is now. What she typed for herself mustn't
// reach whoever has been let in since, unless she's told first.
import test_tabs { BrowserTab, css, wait }
import server/scenarios
import ./helpers { arrangement, edition, id_of, rewrite }
import ./items { Details }
import ./main { play }
import ./sample { Family, sample_chapters, sample_family }

with scenarios, test_tabs

const secret = "The money is under the stairs."

fn saved(family: Family, title: Str) -> Details {
  family.rose.send(Server.items.one(id_of(family.rose, title))).details
}

// She types the secret in an item, and goes to her list without saving.
fn leave_draft(family: Family, title: Str) -> BrowserTab {
  tab = family.rose.open_tab("/items")
  tab.click("Edit {title}")
  tab.type("Your words", secret)
  tab.click("My book")
  tab
}

fn change_elsewhere(family: Family, title: Str, change: fn(edit Details)) -> Details {
  var details = saved(family, title)
  change(edit details)
  rewrite(family.rose, id_of(family.rose, title), details)
  wait(3s)
  details
}

fn was_stopped(tab: BrowserTab) -> Bool {
  tab.has_text(css("form"), "That wasn't saved, because this has changed since you")
    and tab.value("Your words") == secret
}

fn tom_reads(family: Family, words: Str) -> Bool {
  pages = edition(family.tom, family.book).contents.pages
  pages.any(page => page.blocks.any(block => block.part == :passage(words)))
}

test "a draft of her diary isn't shared by one Save, once the diary has been opened to the family" {
  play(() => {
    family = sample_family()
    tab = leave_draft(family, "Diary")
    _ = change_elsewhere(family, "Diary", it => it.sharing.audience = :family)
    tab.click("Edit Diary")
    tab.click("Save")
    expect tom_reads(family, "Not yet.") and not tom_reads(family, secret) and was_stopped(tab)

    takes_it_back = each(true, false)
    if takes_it_back { tab.click("Only me, for now") }
    tab.click("Save")
    expect saved(family, "Diary").body == secret
    expect tom_reads(family, secret) == not takes_it_back
  })
}

test "a draft's first Save stops if its item has another chapter, surprise or reference" {
  play(() => {
    family = sample_chapters()
    (title, early_days) =
      (each("Plum cake", "Tom's fiftieth", "A toast"), id_of(family.rose, "Early days"))
    tab = leave_draft(family, title)
    changed = change_elsewhere(family, title, it => {
      match title {
        "Plum cake" => it.chapter_id = early_days
        "Tom's fiftieth" => it.sharing.surprise = none
        else => it.sharing.refers_to = []
      }
    })

    tab.click("Edit {title}")
    tab.click("Save")
    expect saved(family, title) == changed and was_stopped(tab)
    tab.click("Save")
    expect saved(family, title) == Details { ..changed, body: secret }
    expect arrangement(family.rose)[1].ends_with("Plum cake") == (title == "Plum cake")
  })
}

test "a draft of an item that nobody has changed is saved at once, after a reload too" {
  play(() => {
    family = sample_chapters()
    tab = leave_draft(family, "When to prune")
    tab.click("Edit When to prune")
    if each(false, true) { tab.reload() }
    tab.click("Save")
    expect saved(family, "When to prune").body == secret
  })
}
