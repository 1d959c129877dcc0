// What the scenes share for calling the server. page_helpers.tests has what they do in a tab.
import calls { Edit, Seen }
import email { Email }
import time
import server/scenarios {
  Checkpoint, Reply, TestClient, anonymous, as_user, becomes_true, checkpoint, last_as_reply,
}
import ../share/chapter { Chapter }
import ../share/cover { Cover }
import ../share/sharing { Audience, Sharing, Surprise }
import ./account
import ./books { Settings }
import ./chapters { Naming }
import ./editions { Edition }
import ./family { Contact }
import ./items { Details, Listed, Outline }

// `Server.FILE.NAME(…)` makes the call that the page would. A client's `send` sends it and returns
// the result, or fails as it would on the page. `post_call` returns the whole reply.
pub fn joined(name: Str) -> TestClient {
  since = checkpoint()
  _ = post_join(name, none)
  as_user(name).with_login(post_join(name, mailed_code(name, since)))
}

pub fn post_join(name: Str, code: Text?) -> Reply {
  anonymous().post_call(Server.account.join(name, "{name}@example.com", "a-password", code))
}

// Returns the code in the newest mail to them, which starts with that or with a link that ends in
// it.
pub fn mailed_code(name: Str, since: Checkpoint) -> Text {
  to_them: Text = "MAIL {name.lower_ascii()}@example.com"
  expect becomes_true(20s, () => not since.outgoing_calls(to_them).is_empty())
  line = copy last_as_reply(since.outgoing_calls(to_them)).body.lines()[0]
  Text(line.cut('#').1 else line)
}

// Someone who has joined and started a book.
pub fn keeper(name: Str = "Rose", zone: Str = "UTC") -> TestClient {
  client = joined(name)
  client.send(Server.books.start(zone, Cover { title: "{name}'s Book" }))
  client
}

pub fn change_settings(keeper: TestClient, change: fn(edit Settings)) {
  was = keeper.send(Server.books.settings())
  var changed = copy was
  change(edit changed)
  _ = keeper.send(Server.books.change_settings(Edit.of(was, changed)))
}

pub fn contact(name: Str, address: Str) -> Contact { Contact { name, email: Email.read(address) } }

// Returns the new relative's id.
pub fn add_relative(keeper: TestClient, name: Str) -> Text {
  keeper.send(Server.family.add(contact(name, "{name}@example.com")))
}

pub fn story(
  title: Str,
  audience: Audience = :family,
  surprise: Surprise? = none,
  refers_to: List<Text> = [],
  body: Str = "Once upon a time.",
  chapter_id: Text? = none,
) -> Details {
  Details {
    kind: :story,
    title,
    caption: "",
    body,
    sharing: Sharing { audience, surprise, refers_to },
    chapter_id,
  }
}

// Returns the new item's id.
pub fn write(keeper: TestClient, details: Details) -> Text {
  keeper.send(Server.items.add(details))
}

// What's saved for the item that has this title.
pub fn saved(keeper: TestClient, title: Str) -> Details {
  keeper.send(Server.items.one(id_of(keeper, title))).details
}

pub fn rewrite(keeper: TestClient, id: Str, details: Details) {
  was = keeper.send(Server.items.one(id)).details
  _ = keeper.send(Server.items.update(id, Edit.of(was, details)))
}

// Returns what it saved.
pub fn change_item(keeper: TestClient, title: Str, change: fn(edit Details)) -> ignorable Details {
  var details = saved(keeper, title)
  change(edit details)
  rewrite(keeper, id_of(keeper, title), details)
  details
}

pub fn erase(keeper: TestClient, id: Str) {
  keeper.send(Server.items.delete(Seen.of(keeper.send(Server.items.one(id)))))
}

pub fn own_titles(keeper: TestClient) -> List<Text> {
  keeper.send(Server.items.outline()).items.map(item => item.title)
}

// Returns the new chapter's id.
pub fn add_chapter(keeper: TestClient, title: Str) -> Text {
  keeper.send(Server.chapters.add(Naming { title }))
}

fn saved_chapter(keeper: TestClient, id: Str) -> Chapter {
  keeper.send(Server.items.outline()).chapters.first_where(chapter => chapter.id == id)
    else panic("no chapter has that id")
}

pub fn rename_chapter(keeper: TestClient, id: Str, title: Str) {
  change = Edit.of(Naming { title: saved_chapter(keeper, id).title }, Naming { title })
  _ = keeper.send(Server.chapters.rename(id, change))
}

pub fn delete_chapter(keeper: TestClient, id: Str) {
  keeper.send(Server.chapters.delete(Seen.of(saved_chapter(keeper, id))))
}

// The id of the item or the chapter that has this title.
pub fn id_of(keeper: TestClient, title: Str) -> Text {
  Outline { items, chapters, .. } = keeper.send(Server.items.outline())
  if items.first_where(item => item.title == title) is some(item) { return item.id }
  chapters.first_where(chapter => chapter.title == title)?.id else panic("nothing has that title")
}

pub fn chapter_titles(keeper: TestClient) -> List<Text> {
  keeper.send(Server.items.outline()).chapters.map(chapter => Text(chapter.title))
}

// Her whole order, as in ["Note", "Kitchen: Cake, Pie", "Someday: "]. The items in none come first.
pub fn arrangement(keeper: TestClient) -> List<Text> {
  Outline { items, chapters, .. } = keeper.send(Server.items.outline())
  ids: List<Text?> = [none] + chapters.map(chapter => some(chapter.id))
  groups = ids.map(id => items.filter(item => item.chapter_id == id).map(item => item.title))
  expect groups.flat_map(titles => titles) == items.map(item => item.title)
  List.filled_by(groups.size, i => {
    (if i == 0 { "" } else { "{chapters[i - 1].title}: " }) + groups[i].join(", ")
  })
}

// A scene starts on March 1.
pub fn march(day: time.Day) -> time.Date { time.Date { year: 2027, month: 3, day } }

// Goes on to that hour, in UTC, on a day of March.
pub fn wait_until(day: Int, hour: Int = 9) {
  first = time.parse("2027-03-01T00:00:00Z") else panic("that's a time")
  scenarios.wait(first + 24h * (day - 1) + 1h * hour - Clock.now(), jumps: 2)
}

pub fn book_id(keeper: TestClient) -> Text {
  keeper.send(Server.books.shelf()).own?.id else panic("they keep no book")
}

pub fn edition(reader: TestClient, book_id: Str) -> Edition {
  reader.send(Server.editions.open(book_id))
}

pub fn titles(edition: Edition) -> List<Text> { edition.contents.index.map(entry => entry.title) }

// As in ["1. Early days, page 2"].
pub fn chapters_in(edition: Edition) -> List<Text> {
  chapters = edition.contents.index.filter_map(entry => entry.chapter)
  Set.of(chapters.map(it => "{it.number}. {it.title}, page {it.page}")).keys()
}

// Whether the item is a surprise that's still being kept from this relative.
pub fn is_waiting(item: Listed, relative_id: Str, today: time.Date) -> Bool {
  surprise = item.sharing.surprise else return false
  surprise.kept_from.has(relative_id) and (surprise.until is not some(day) or today < day)
}

// Whether a surprise is in the relative's preview of its day. One with no day is ended to find out,
// and then put back.
pub fn arrives(keeper: TestClient, item: Listed, relative_id: Str) -> Bool {
  day = item.sharing.surprise?.until
  was = keeper.send(Server.items.one(item.id)).details
  var ended = copy was
  ended.sharing.surprise = none
  if day is none { rewrite(keeper, item.id, ended) }
  index = keeper.send(Server.editions.preview(relative_id, day)).contents.index
  if day is none { rewrite(keeper, item.id, was) }
  index.any(entry => entry.id == item.id)
}
