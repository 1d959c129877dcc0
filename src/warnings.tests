// The keeper is warned of a surprise that won't arrive: in the editor, her list and the chart.
import random { Rng }
import test_tabs { BrowserTab, css, in_row, role }
import server/scenarios { TestClient }
import ../share/sharing { Surprise }
import ./editions
import ./family { Member }
import ./helpers { add_relative, arrives, is_waiting, keeper, march, rewrite, story, titles, write }
import ./items { Listed, Outline }
import ./main { play }
import ./sample { Family, sample_family }

with scenarios, test_tabs

const watch = "Dad's watch"

// Fills in the editor for a new item that's for these relatives, and a surprise until March 20.
fn begin_watch(family: Family, names: [Str], refers_to: [Str]) -> BrowserTab {
  tab = family.rose.open_tab("/items/new")
  tab.type("Title", watch)
  tab.type("Your words", "It still keeps time.")
  for target in ["Certain relatives", "It's a surprise for someone"] { tab.click(target) }
  for name in names {
    tab.click("For {name}")
    tab.click("Keep it from {name}")
  }

  tab.type("Until (optional)", "2027-03-20")
  for title in refers_to {
    tab.type("Does it refer to other items?", title)
    tab.click(role(:option, title))
  }

  tab
}

fn edit_from_list(tab: BrowserTab, title: Str) {
  tab.visit("/items")
  tab.click("Edit {title}")
}

// The editor has these warnings of the watch, and once she saves, so do the list and the chart.
fn save_with_warnings(tab: BrowserTab, expected: [Text]) {
  expect tab.texts(css(".miss")) == expected
  tab.click(css("form button.primary"))
  expect tab.address() == "/items" and tab.texts(in_row(watch, css(".miss"))) == expected
  tab.visit("/who-sees-what")
  expect tab.texts(in_row(watch, css(".miss"))) == expected
}

fn toms_birthday_has(family: Family, title: Str) -> Bool {
  titles(family.rose.send(Server.editions.preview(family.tom_id, march(20)))).has(title)
}

test "she's warned that a surprise refers to what its reader can't have, until he can" {
  play(() => {
    family = sample_family()
    tab = begin_watch(family, ["Tom"], ["My mother's ring"])
    save_with_warnings(tab, ["Won't reach Tom, because it leads to “My mother's ring”"])
    expect not toms_birthday_has(family, watch)

    edit_from_list(tab, "My mother's ring")
    tab.click("For Tom")
    tab.click("Save")
    edit_from_list(tab, watch)
    save_with_warnings(tab, [])
    expect toms_birthday_has(family, watch)
  })
}

test "the warning names what's in the way at the end of a chain, and goes when that opens" {
  set_time_limit(120s)
  play(() => {
    family = sample_family()
    tab = begin_watch(family, ["Tom"], ["Birthday pie"])
    save_with_warnings(tab, [])

    edit_from_list(tab, watch)
    tab.type("Until (optional)", "2027-03-19")
    save_with_warnings(tab, ["Won't reach Tom, because it leads to “Tom's fiftieth”"])

    edit_from_list(tab, watch)
    tab.type("Until (optional)", "")
    save_with_warnings(tab, [
      "Won't reach Tom if you end it today, because it leads to “Tom's fiftieth”",
    ])

    tab.close()
    scenarios.wait(24h * 19, jumps: 2)
    later = family.rose.open_tab("/items")
    edit_from_list(later, watch)
    save_with_warnings(later, [])
    expect later.texts(in_row(watch, css(".standing")))[0] == "A surprise"
    expect not toms_birthday_has(family, watch)
  })
}

test "each relative's warning names the first item, in her order, that's in their way" {
  play(() => {
    tab = begin_watch(sample_family(), ["Tom", "Maya"], ["Diary", "My mother's ring"])
    toms = "Won't reach Tom, because it leads to “My mother's ring”"
    save_with_warnings(tab, [toms, "Won't reach Maya, because it leads to “Diary”"])

    edit_from_list(tab, watch)
    tab.focus("Does it refer to other items?")
    for key in ["left", "left", "backspace"] { tab.press(key) }
    save_with_warnings(tab, [toms])
  })
}

test "she's told when editing another item would stop a surprise, and can still save" {
  play(() => {
    tab = begin_watch(sample_family(), ["Tom"], ["Plum cake"])
    save_with_warnings(tab, [])

    edit_from_list(tab, "The night of the flood")
    for target in ["Certain relatives", "For Maya"] { tab.click(target) }
    expect tab.texts(css(".forecast p")) == [
      "Tom will also lose “Plum cake”.",
      "“Dad's watch” won't reach Tom.",
      "Walter will also lose “Plum cake”.",
    ]

    tab.click("Save")
    expect tab.texts(in_row(watch, css(".miss")))
      == ["Won't reach Tom, because it leads to “The night of the flood”"]
  })
}

test "she's told when putting off one surprise would stop another, though nothing changes today" {
  play(() => {
    tab = begin_watch(sample_family(), ["Tom"], ["Birthday pie"])
    tab.click("Add to my book")
    edit_from_list(tab, "Tom's fiftieth")
    expect tab.count(css(".forecast p")) == 0
    tab.type("Until (optional)", each("2027-03-21", "9999-12-31", ""))
    expect tab.texts(css(".forecast p")) == ["“Dad's watch” won't reach Tom."]
  })
}

// ## Random books

// Items that refer to any others, in chains and circles. Most are surprises.
fn write_book(rose: TestClient, members: [Member], edit dice: Rng) {
  names = ["Apples", "Barn", "Cake", "Dance", "Eggs", "Fair", "Goose"]
  (ids, everyone) = (names.map(name => write(rose, story(name))), members.map(it => it.id))
  for i, id in ids {
    count = [0, 1, 1, 2][dice.below(4)]
    var details = story(names[i], refers_to: dice.sample(ids.filter(other => other != id), count))
    match dice.below(10) {
      0 => details.sharing.audience = :keeper_only
      1 | 2 => details.sharing.audience = :chosen(dice.sample(everyone, 2))
      else => {}
    }

    (surprised, days) = (dice.below(4), dice.below(4))
    if surprised > 0 {
      until = if days > 0 { some(march(1 + days)) } else { none }
      details.sharing.surprise = Surprise { kept_from: dice.sample(everyone, surprised), until }
    }

    rewrite(rose, id, details)
  }
}

fn is_for(item: Listed, relative_id: Str) -> Bool {
  item.sharing.audience is :family
    or (item.sharing.audience is :chosen(ids) and ids.has(relative_id))
}

// Why a surprise won't arrive, worked out slowly. It calls nothing in share/.
fn reason(outline: Outline, surprise: Listed, relative_id: Str) -> Text {
  if not is_for(surprise, relative_id) { return ", because it isn't for them" }
  var reached = Set.of(surprise.sharing.refers_to)
  for _ in outline.items {
    for item in outline.items {
      if not reached.has(item.id) { continue }
      for id in item.sharing.refers_to { reached.add(id) }
    }
  }

  until = surprise.sharing.surprise?.until
  in_the_way = outline.items.filter(item => {
    reached.has(item.id)
      and item.id != surprise.id
      and (not is_for(item, relative_id) or is_waiting(item, relative_id, until else outline.today))
  })

  when = if until is none { " if you end it today" } else { "" }
  "{when}, because it leads to “{in_the_way[0].title}”"
}

// Each relative whom the item's preview shows that it won't reach, with the reason.
fn misses(
  rose: TestClient,
  outline: Outline,
  item: Listed,
  members: [Member],
) -> List<(Text, Text)> {
  members
    .filter(it => is_waiting(item, it.id, outline.today) and not arrives(rose, item, it.id))
    .map(it => (Text(it.contact.name), reason(outline, item, it.id)))
}

fn sentences(misses: [(Text, Text)]) -> List<Text> {
  misses.map(((name, why)) => "Won't reach {name}{why}")
}

// The list has one warning for all the relatives who share a reason.
fn grouped(misses: [(Text, Text)]) -> List<(Text, Text)> {
  var names = Map<Text, List<Text>>()
  for (name, why) in misses { names.get_or_insert(why, []).push(name) }
  names.map((why, group) => match group {
    [a, b, c] => ("{a}, {b}, and {c}", copy why)
    else => (group.join(" and "), copy why)
  })
}

test "she's warned of just the surprises that a preview of their day lacks, and told why" {
  set_time_limit(5m)

  // Each run takes a few seconds, so there are too few to leave the seeds to chance.
  seed = each(0..8)
  play(() => {
    var dice = random.new(seed)
    rose = keeper()
    for name in ["Tom", "Maya", "Walter"] { _ = add_relative(rose, name) }
    members = rose.send(Server.family.list())
    write_book(rose, members, edit dice)

    // On the next day, the first surprises have opened.
    if seed % 2 == 1 { scenarios.wait(24h, jumps: 2) }
    outline = rose.send(Server.items.outline())
    expected = outline.items.map(item => misses(rose, outline, item, members))
    (list, chart) = (rose.open_tab("/items"), rose.open_tab("/who-sees-what"))
    for i, due in expected {
      expect list.texts(css(".items > :nth-child({i + 1}) .miss")) == sentences(grouped(due))
      expect chart.texts(css("tbody > :nth-child({i + 1}) .miss")) == sentences(due)
    }

    for i, item in outline.items {
      list.visit("/items/{item.id}")
      warnings = list.texts(css(".miss"))
      expect warnings == sentences(expected[i].filter(it => it.1.contains("leads to")))

      // For those who aren't among its readers, the editor warns beside the boxes that she ticks.
      never_reaches = list.texts(css(".alert", showing: "It will never reach")).join("")
      for (name, why) in expected[i] {
        expect why.contains("leads to") != never_reaches.contains(name)
      }
    }
  })
}
