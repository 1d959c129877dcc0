// A draft that comes back is laid over the item as it is now. What she typed for herself mustn't
// reach whoever has been let in since, unless she's told first.
import test_tabs { BrowserTab, css, open_tab, wait }
import server/scenarios
import ../share/sharing { Surprise }
import ./helpers { arrangement, change_item, edition, id_of, march, saved }
import ./items { Details }
import ./main { play }
import ./page_helpers { open_editor, sign_in_by_form }
import ./sample { Family, sample_chapters, sample_family }

with scenarios, test_tabs

const secret = "The money is under the stairs."

// She types the secret in an item, and goes to her list without saving.
fn leave_draft(family: Family, title: Str) -> BrowserTab {
  tab = family.rose.open_tab("/items")
  tab.click("Edit {title}")
  tab.type("Your words", secret)
  tab.click("My book")
  tab
}

// The wait gives an open page time to hear of the change.
fn change_and_wait(family: Family, title: Str, change: fn(edit Details)) -> ignorable Details {
  changed = change_item(family.rose, title, change)
  wait(3s)
  changed
}

fn was_stopped(tab: BrowserTab) -> Bool {
  tab.has_text(css("form"), "That wasn't saved, because this has changed since you")
    and tab.value("Your words") == secret
}

fn tom_reads(family: Family, words: Str) -> Bool {
  pages = edition(family.tom, family.book).contents.pages
  pages.any(page => page.blocks.any(block => block.part == :passage(words)))
}

test "a draft of her diary isn't shared by one Save, once the diary has been opened to the family" {
  play(() => {
    family = sample_family()
    tab = leave_draft(family, "Diary")
    change_and_wait(family, "Diary", it => it.sharing.audience = :family)
    tab.click("Edit Diary")
    tab.click("Save")
    expect tom_reads(family, "Not yet.") and not tom_reads(family, secret) and was_stopped(tab)

    takes_it_back = each(true, false)
    if takes_it_back { tab.click("Only me, for now") }
    tab.click("Save")
    expect saved(family.rose, "Diary").body == secret
    expect tom_reads(family, secret) == not takes_it_back
  })
}

test "a draft's first Save stops if its item has another chapter, surprise or reference" {
  play(() => {
    family = sample_chapters()
    (title, early_days) =
      (each("Plum cake", "Tom's fiftieth", "A toast"), id_of(family.rose, "Early days"))
    tab = leave_draft(family, title)
    changed = change_and_wait(family, title, it => {
      match title {
        "Plum cake" => it.chapter_id = early_days
        "Tom's fiftieth" => it.sharing.surprise = none
        else => it.sharing.refers_to = []
      }
    })

    tab.click("Edit {title}")
    tab.click("Save")
    expect saved(family.rose, title) == changed and was_stopped(tab)
    tab.click("Save")
    expect saved(family.rose, title) == Details { ..changed, body: secret }
    expect arrangement(family.rose)[1].ends_with("Plum cake") == (title == "Plum cake")
  })
}

test "a draft of an item that nobody has changed is saved at once, after a reload too" {
  play(() => {
    family = sample_chapters()
    tab = leave_draft(family, "When to prune")
    tab.click("Edit When to prune")
    if each(false, true) { tab.reload() }
    tab.click("Save")
    expect saved(family.rose, "When to prune").body == secret
  })
}

// ## However it comes back, and whatever has changed

type Way = link | reload | closed_tab | sign_out | other_tab
type Change = caption | audience | surprise_day | surprise_for | no_surprise | reference | chapter

// `tab` is in the editor, with a draft. Returns the tab that the draft comes back in.
fn come_back(tab: BrowserTab, way: Way, while_away: fn()) -> BrowserTab {
  address = tab.address()
  match way {
    :link => tab.click("My book")
    :reload | :other_tab => tab.hide()
    :closed_tab => tab.close()
    :sign_out => tab.click("Sign out")
  }

  while_away()
  match way {
    :link => tab.back()
    :reload => {
      tab.show()
      tab.reload()
    }
    :closed_tab => return open_tab(address)
    :sign_out => {
      sign_in_by_form(tab, "Rose", "a-password")
      tab.visit(address)
    }
    :other_tab => {
      other = open_tab(address)
      other.click("Continue here")
      return other
    }
  }

  tab
}

test "a draft's first Save stops exactly if who gets its item has changed, and its second never" {
  set_time_limit(5m)
  way = each(Way.all)
  change = if way is :link { each(Change.all) } else { each(Change.caption, Change.audience) }
  play(() => {
    family = sample_chapters()
    (title, diary, kitchen) =
      ("Tom's fiftieth", id_of(family.rose, "Diary"), id_of(family.rose, "Kitchen"))
    first = open_tab("/")
    sign_in_by_form(first, "Rose", "a-password")
    first.visit("/items/{id_of(family.rose, title)}")
    first.type("Your words", secret)
    var changed = saved(family.rose, title)
    match change {
      :caption => changed.caption = "The orchard"
      :audience => changed.sharing.audience = :chosen([family.tom_id])
      :surprise_day => changed.sharing.surprise = Surprise {
        kept_from: [family.tom_id],
        until: march(2),
      }
      :surprise_for => changed.sharing.surprise = Surprise {
        kept_from: [family.maya_id],
        until: march(20),
      }
      :no_surprise => changed.sharing.surprise = none
      :reference => changed.sharing.refers_to = [diary]
      :chapter => changed.chapter_id = kitchen
    }

    tab = come_back(first, way, () => { change_and_wait(family, title, it => it = copy changed) })

    tab.click("Save")
    if change is not :caption {
      expect saved(family.rose, title) == changed and was_stopped(tab)
      tab.click("Save")
    }

    expect saved(family.rose, title) == Details { ..changed, body: secret }
  })
}

type Detour = typing_more | leaving_again | blank_title | unpicked_reference | another_change

test "nothing that she does before that first Save uses up its stop, or adds another" {
  set_time_limit(3m)
  detour = each(Detour.all)
  play(() => {
    family = sample_family()
    tab = leave_draft(family, "Diary")
    change_and_wait(family, "Diary", it => it.sharing.audience = :family)
    tab.click("Edit Diary")
    match detour {
      :typing_more => tab.type("When or where (optional)", "Tuesday")
      :leaving_again => {
        tab.type("When or where (optional)", "Tuesday")
        tab.reload()
      }
      :blank_title => {
        tab.type("Title", " ")
        tab.click("Save")
        tab.type("Title", "Diary")
      }
      :unpicked_reference => {
        tab.type("Does it refer to other items?", "Tom 50")
        tab.press_in("Title", "enter")
        tab.type("Does it refer to other items?", "")
        tab.press("tab")
      }
      :another_change => {
        change_and_wait(family, "Diary", it => it.caption = "Monday")
      }
    }

    tab.click("Save")
    expect saved(family.rose, "Diary").body == "Not yet." and was_stopped(tab)
    tab.click("Save")
    expect saved(family.rose, "Diary").body == secret
  })
}

test "a draft that was begun for the family, and finished in private, isn't shared by one Save" {
  play(() => {
    family = sample_family()
    tab = open_editor(family.rose, "When to prune")
    tab.type("Your words", "Plums in August.")
    change_and_wait(family, "When to prune", it => it.sharing.audience = :keeper_only)
    if each(false, true) { tab.reload() }
    tab.type("Your words", secret)
    tab.click("My book")
    change_and_wait(family, "When to prune", it => it.sharing.audience = :family)
    tab.click("Edit When to prune")
    tab.click("Save")
    expect not tom_reads(family, secret) and was_stopped(tab)
  })
}

test "a draft is saved at once if the change was made before she began it, or is her own" {
  play(() => {
    family = sample_family()
    tab = leave_draft(family, "Diary")
    tab.click("Edit Diary")
    tab.click("Discard")
    change_and_wait(family, "Diary", it => it.sharing.audience = :family)
    tab.type("Your words", secret)
    if each(false, true) { tab.click("Only me, for now") }
    tab.click("My book")

    // A draft of another item doesn't disturb it.
    tab.click("Edit Plum cake")
    tab.type("Your words", "More plums.")
    tab.visit("/items/{id_of(family.rose, "Diary")}")
    tab.click("Save")
    expect saved(family.rose, "Diary").body == secret
  })
}

test "a draft that an earlier release stored has its first Save stopped, since it can't be judged" {
  play(() => {
    family = sample_family()
    tab = leave_draft(family, "Diary")
    for key in tab.stored_keys(:unsent).filter(it => not it.starts_with("stet-")) {
      tab.store(:unsent, key, none)
    }

    tab.visit("/items/{id_of(family.rose, "Diary")}")
    tab.click("Save")
    expect saved(family.rose, "Diary").body == "Not yet." and was_stopped(tab)
    tab.click("Save")
    expect saved(family.rose, "Diary").body == secret
  })
}

test "a change that the page hasn't heard of yet stops just one Save too" {
  play(() => {
    family = sample_family()
    tab = open_editor(family.rose, "Diary")
    tab.type("Your words", secret)
    if each(false, true) { tab.reload() }
    tab.set_network(:offline)
    change_and_wait(family, "Diary", it => it.sharing.audience = :family)
    expect tab.is_checked("Only me, for now")
    tab.click("Save")
    tab.set_network(:ok)
    wait(10s)
    expect saved(family.rose, "Diary").body == "Not yet."
      and tab.has_text(css("form"), "has changed")
    tab.click("Save")
    expect saved(family.rose, "Diary").body == secret
  })
}

test "if the words have changed too, one stop asks about those and tells her of the readers" {
  play(() => {
    family = sample_family()
    tab = leave_draft(family, "Diary")
    change_and_wait(family, "Diary", it => {
      it.sharing.audience = :family
      it.body = "Nothing yet."
    })

    tab.click("Edit Diary")
    tab.click("Save")
    expect was_stopped(tab) and tab.has_text(css("form"), "Its readers, surprise, references or")
    tab.click("Keep mine")
    tab.click("Save")
    expect saved(family.rose, "Diary").body == secret
  })
}

test "a returning draft is stopped in the form's own words" {
  play(() => {
    family = sample_family()
    messages = ["Diary", "My mother's ring"].map(title => {
      tab = open_editor(family.rose, title)
      tab.type("Your words", secret)
      if title == "Diary" { tab.reload() }
      change_and_wait(family, title, it => it.sharing.audience = :family)
      tab.click("Save")
      expect was_stopped(tab)
      tab.texts(css(".form-error"))
    })

    expect messages[0].size == 1 and messages[0] == messages[1]
  })
}

test "a double press doesn't count as her second Save" {
  play(() => {
    family = sample_family()
    tab = leave_draft(family, "Diary")
    change_and_wait(family, "Diary", it => it.sharing.audience = :family)
    tab.click("Edit Diary")
    tab.double_click("Save")
    expect saved(family.rose, "Diary").body == "Not yet." and was_stopped(tab)
  })
}

test "a Save that failed before the change doesn't excuse the next one" {
  set_time_limit(2m)
  play(() => {
    family = sample_family()
    tab = open_editor(family.rose, "Diary")
    tab.type("Your words", secret)
    if each(false, true) { tab.reload() }
    is_refused = each(false, true)
    if is_refused { tab.click("Certain relatives") } else { tab.set_network(:offline) }
    tab.click("Save")
    wait(40s)
    tab.set_network(:ok)
    wait(10s)
    if is_refused { tab.click("Only me, for now") }
    change_and_wait(family, "Diary", it => it.sharing.audience = :family)
    tab.type("When or where (optional)", "Tuesday")
    tab.reload()
    tab.click("Save")
    expect not tom_reads(family, secret) and was_stopped(tab)
  })
}

test "a draft that was stopped is stopped again after a reload, and says what has changed" {
  play(() => {
    family = sample_family()
    tab = leave_draft(family, "Diary")
    change_and_wait(family, "Diary", it => it.sharing.audience = :family)
    tab.click("Edit Diary")
    tab.click("Save")
    expect was_stopped(tab)

    tab.reload()
    notice = "Its readers, surprise, references or chapter have changed since you typed this."
    expect not tab.is_visible(notice)
    tab.click("Save")
    expect was_stopped(tab)
      and tab.is_visible(notice)
      and saved(family.rose, "Diary").body == "Not yet."
    tab.click("Save")
    expect tab.address() == "/items" and saved(family.rose, "Diary").body == secret
  })
}
