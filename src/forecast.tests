// The editor's "Once you save" is what she trusts with a secret. This makes random choices in the
// editor, saves them, and compares what it said with what happened to each relative's edition.
import random { Rng }
import test_tabs { BrowserTab, css }
import server/scenarios { TestClient }
import ../share/contents { Entry }
import ../share/sharing { Surprise }
import ./editions
import ./family { Member }
import ./helpers { add_chapter, add_relative, arrives, is_waiting, keeper, march, story, write }
import ./items { Listed }
import ./main { play }

with scenarios, test_tabs

const chapter_titles: List<Text> = ["Spring", "Summer", "Winter"]

// Items that mostly refer to earlier ones, so that one edit often shows or hides several.
fn write_book(rose: TestClient, members: [Member], edit dice: Rng) {
  var ids = List<Text>()
  chapter_ids = chapter_titles.map(title => add_chapter(rose, title))
  for title in ["Apples", "Barn", "Cake", "Dance", "Eggs"] {
    someone: List<Text> = [members[dice.below(members.size)].id]
    count = min(dice.below(3), ids.size)
    var details = story(title, refers_to: dice.sample(ids, count))
    details.chapter_id = chapter_ids.get(dice.below(4))
    match dice.below(7) {
      0 => details.sharing.audience = :chosen(someone)
      1 => details.sharing.surprise = Surprise { kept_from: someone, until: march(2) }
      2 => details.sharing.surprise = Surprise { kept_from: someone, until: none }
      3 => details.sharing.surprise = Surprise { kept_from: someone, until: march(5) }
      else => {}
    }

    ids.push(write(rose, details))
  }
}

fn set_checked(tab: BrowserTab, target: Str, is_checked: Bool) {
  if tab.is_checked(target) != is_checked { tab.click(target) }
}

fn tick_some(tab: BrowserTab, purpose: Str, members: [Member], edit dice: Rng) {
  count = 1 + dice.below(members.size - 1)
  ticked = dice.sample(members, count)
  for member in members {
    set_checked(tab, "{purpose} {member.contact.name}", ticked.has(member))
  }
}

// She may change her mind, which leaves ticks in boxes that are no longer shown.
fn choose_readers(tab: BrowserTab, members: [Member], edit dice: Rng) {
  match dice.below(6) {
    0 => tab.click("Only me, for now")
    1 | 2 => {
      tab.click("Certain relatives")
      tick_some(tab, "For", members, edit dice)
    }
    else => tab.click("The whole family")
  }

  is_surprise = dice.below(3) == 0
  set_checked(tab, "It's a surprise for someone", is_surprise)
  if is_surprise {
    tick_some(tab, "Keep it from", members, edit dice)
    tab.type("Until (optional)", if dice.below(2) == 0 { "" } else { "2027-03-09" })
  }
}

// Her words mention every title, so the editor offers to mark each item that isn't marked yet.
fn choose_references(tab: BrowserTab, titles: [Text], edit dice: Rng) {
  tab.type("Your words", titles.join(", "))
  for _ in 0..dice.below(3) { tab.press_in("Does it refer to other items?", "backspace") }
  for title in titles {
    if tab.is_visible("Refer to {title}") and dice.below(6) == 0 { tab.click("Refer to {title}") }
  }
}

fn indexes(rose: TestClient, members: [Member]) -> List<List<Entry>> {
  members.map(member => rose.send(Server.editions.preview(member.id, none)).contents.index)
}

// The sentence about the other items that are in one index and not the other, if there are any.
fn news(start: Str, index: [Entry], other: [Entry], edited_title: Str) -> List<Text> {
  titles = index
    .filter(entry => entry.title != edited_title and not other.any(it => it.id == entry.id))
    .map(entry => entry.title)
  if titles.is_empty() { [] } else { ["{start} {listed(titles)}."] }
}

// The same for chapters.
fn chapter_news(start: Str, index: [Entry], other: [Entry]) -> List<Text> {
  titles = chapter_titles.filter(title => {
    index.any(it => it.chapter?.title == title) and not other.any(it => it.chapter?.title == title)
  })

  match titles.size {
    0 => []
    1 => ["{start} the chapter {listed(titles)}."]
    else => ["{start} the chapters {listed(titles)}."]
  }
}

fn listed(titles: [Text]) -> Text {
  var quoted = titles.map(title => "“{title}”")
  last = quoted.pop() else return ""
  match quoted.size {
    0 => last
    1 => "{quoted[0]} and {last}"
    else => "{quoted.join(", ")}, and {last}"
  }
}

// The surprises that will reach the relative, if the book stays as it is.
fn coming(rose: TestClient, member: Member) -> List<Listed> {
  outline = rose.send(Server.items.outline())
  outline.items.filter(
    item => is_waiting(item, member.id, outline.today) and arrives(rose, item, member.id)
  )
}

fn check_one_save(rose: TestClient, tab: BrowserTab, members: [Member], edit dice: Rng) {
  saved = rose.send(Server.items.outline()).items
  edited = if dice.below(5) == 0 { none } else { dice.choice(saved) }
  title = edited?.title else "New {saved.size}"
  were_coming = members.map(member => coming(rose, member))
  tab.visit("/items/{edited?.id else "new"}")
  if edited is none { tab.type("Title", title) }
  choose_references(tab, saved.map(item => item.title), edit dice)
  for _ in 0..=dice.below(2) { choose_readers(tab, members, edit dice) }
  if dice.below(2) == 0 {
    tab.type("Chapter", chapter_titles.get(dice.below(4)) else "No chapter")
  }

  (names, standings) = (tab.texts(css(".forecast b")), tab.texts(css(".forecast .standing")))
  (warnings, before) = (tab.texts(css(".forecast p")), indexes(rose, members))
  tab.click(if edited is none { "Add to my book" } else { "Save" })
  expect tab.address() == "/items"

  after = indexes(rose, members)
  expect names == members.map(member => Text(member.contact.name))
  expect standings.map(standing => standing == "Can read it")
    == after.map(index => index.any(entry => entry.title == title))

  var expected = List<Text>()
  for i, name in names {
    expected += news("{name} will also get", after[i], before[i], title)
    expected += news("{name} will also lose", before[i], after[i], title)
    expected += chapter_news("{name} will get", after[i], before[i])
    expected += chapter_news("{name} will lose", before[i], after[i])
    stopped = were_coming[i]
      .filter(item => item.title != title and not arrives(rose, item, members[i].id))
      .map(item => item.title)
    if not stopped.is_empty() { expected.push("{listed(stopped)} won't reach {name}.") }
  }

  expect warnings == expected
}

test "what the editor says that a save will do is what it does" {
  set_time_limit(5m)

  // Each run takes a few seconds, so there are too few to leave the seeds to chance.
  seed = each(0..8)
  play(() => {
    var dice = random.new(seed)
    rose = keeper()
    for name in ["Tom", "Maya", "Walter"] { _ = add_relative(rose, name) }
    members = rose.send(Server.family.list())
    write_book(rose, members, edit dice)

    // On the next day, the first surprises have opened.
    if dice.below(2) == 0 { scenarios.wait(24h, jumps: 2) }
    tab = rose.open_tab("/items")
    for _ in 0..6 { check_one_save(rose, tab, members, edit dice) }
  })
}
