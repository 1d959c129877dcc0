// Compares the real server with a slow, plain model. At random, the keeper changes her items, her
// chapters and her family, readers set bookmarks and put the book away, and days pass. The model
// calls nothing in share/sharing.stet or share/chapter.stet.
import calls { Edit, Seen }
import random
import time
import server/scenarios { TestClient, kill, start, wait }
import ../share/chapter { Chapter }
import ../share/contents { ChapterEntry, Contents }
import ../share/sharing { Audience, Sharing, Surprise }
import ../share/writing { Kind, Writing }
import ./bookmarks
import ./books
import ./chapters
import ./editions { Edition }
import ./family { Contact, Member }
import ./helpers {
  add_chapter, book_id, contact, delete_chapter, edition, erase, joined, keeper, march,
  rename_chapter, rewrite, write,
}
import ./items { Details }
import ./main { play }
import ./typesetting

// ## The model

// `reader` is the name of the account that has their address.
data Relative { id: Text, name: Text, reader: Text? }

data Model {
  day: Int = 1,  // of March
  relatives: List<Relative> = [],
  items: List<items.Item> = [],     // in order within each chapter, but not between them
  written: List<(Text, Int)> = [],  // an item's id and the day, for each time that she wrote
  chapters: List<Chapter> = [],
  bookmarks: List<(Text, Text)> = [],  // a reader, and an item's id
  put_away_by: List<Text> = [],
}

fn is_meant_for(sharing: Sharing, relative_id: Str, day: Int) -> Bool {
  if sharing.surprise is some(surprise) and surprise.kept_from.has(relative_id) {
    if day < (surprise.until?.day else return false) { return false }
  }

  sharing.audience is :family or (sharing.audience is :chosen(ids) and ids.has(relative_id))
}

// An item is shown if all that it leads to is meant for the relative.
fn Model.shows(self, item_id: Str, relative_id: Str, day: Int) -> Bool {
  var reached: List<Text> = [item_id], done = 0
  while done < reached.size {
    item = @items.first_where(it => it.id == reached[done]) else return false
    if not is_meant_for(item.details.sharing, relative_id, day) { return false }
    reached.extend(item.details.sharing.refers_to.filter(id => not reached.has(id)))
    done += 1
  }

  true
}

fn Model.items_in(self, chapter_id: Text?) -> List<items.Item> {
  @items.filter(item => item.details.chapter_id == chapter_id)
}

fn Model.in_order(self) -> List<items.Item> {
  @items_in(none) + @chapters.flat_map(it => @items_in(it.id))
}

fn Model.items_for(self, relative_id: Str, day: Int) -> List<items.Item> {
  @in_order().filter(item => @shows(item.id, relative_id, day))
}

fn Model.last_written(self, shown: [items.Item]) -> time.Date? {
  (_, day) = try @written.last_where(((id, _)) => shown.any(item => item.id == id))
  march(day)
}

fn Model.chapter_ids_for(self, relative_id: Str) -> List<Text> {
  @items_for(relative_id, @day).filter_map(item => item.details.chapter_id)
}

fn Model.move(edit self, ids: [Text], chapter_id: Text?, next: Text?) {
  var moved = @in_order().filter(item => ids.has(item.id))
  for edit item in moved { item.details.chapter_id = chapter_id }
  @items.retain(item => not ids.has(item.id))
  at = @items.find_where(item => item.id == next) else @items.size
  @items = @items[..at] + moved + @items[at..]
}

fn Model.relative_of(self, reader: Str) -> Relative? {
  @relatives.first_where(relative => relative.reader == reader)
}

fn Model.is_named(self, relative_id: Str) -> Bool {
  @items.any(item => {
    Sharing { audience, surprise, .. } = item.details.sharing
    (audience is :chosen(ids) and ids.has(relative_id))
      or surprise?.kept_from.has(relative_id) == true
  })
}

fn Relative.contact(self) -> Contact {
  contact(@name, if @reader is some(name) { "{name}@example.com" } else { "" })
}

// ## Random steps, on both the server and the model

const reader_names: List<Text> = ["Tom", "Maya", "Walter"]

// `written_ids` has the deleted items too.
data World {
  rose: TestClient,
  readers: Map<Text, TestClient>,
  book: Text,
  dice: random.Rng,
  model: Model = Model {},
  written_ids: List<Text> = [],
}

fn World.new(seed: u64) -> World {
  (rose, readers) = (keeper(), Map.of(reader_names, name => (name, joined(name))))
  World { book: book_id(rose), rose, readers, dice: random.new(seed) }
}

// Up to `most` of the ids, in any order.
fn World.pick_some(edit self, ids: [Text], most: Size) -> List<Text> {
  count = min(@dice.below(most + 1), ids.size)
  @dice.sample(ids, count)
}

fn World.pick_item(edit self) -> Text? { @dice.choice(@model.items.map(item => item.id)) }

fn World.pick_chapter(edit self) -> Text? { @dice.choice(@model.chapters.map(it => it.id)) }

fn World.chapter_or_none(edit self) -> Text? {
  if @dice.below(4) == 0 { none } else { @pick_chapter() }
}

fn World.any_sharing(edit self, item_id: Str) -> Sharing {
  relative_ids = @model.relatives.map(relative => relative.id)
  (chosen, kept_from) = (@pick_some(relative_ids, 2), @pick_some(relative_ids, 2))
  audience: Audience = match @dice.below(8) {
    0 => :keeper_only
    1 | 2 if not chosen.is_empty() => :chosen(chosen)
    else => :family
  }

  until = if @dice.below(4) == 0 { none } else { some(march(@model.day + 1 + @dice.below(2))) }
  is_surprise = not kept_from.is_empty() and @dice.below(2) == 0
  Sharing {
    audience,
    surprise: if is_surprise { Surprise { kept_from, until } } else { none },
    refers_to: @pick_some(@model.items.map(item => item.id).filter(id => id != item_id), 2),
  }
}

fn World.any_details(edit self, item_id: Str) -> Details {
  label = @dice.below(1_000_000)
  Details {
    kind: Kind.all[@dice.below(Kind.all.size)],
    title: "Item {label}",
    caption: "Caption {label}",
    body: "This is a line of item {label}.\n".repeat(@dice.below(24)) + "The end.",
    sharing: @any_sharing(item_id),
    chapter_id: @chapter_or_none(),
  }
}

fn World.add_item(edit self) {
  details = @any_details("")
  id = write(@rose, details)
  @model.items.push(items.Item { id, details })
  @model.written.push((id, @model.day))
  @written_ids.push(id)
}

// She changes all of its words, one part of them, or none.
fn World.edit_item(edit self) {
  items.Item { id, details: was } = @dice.choice(@model.items) else return
  fresh = @any_details(id)
  same = Details { ..was, sharing: fresh.sharing, chapter_id: fresh.chapter_id }
  details = match @dice.below(8) {
    0 => Details { ..same, kind: fresh.kind }
    1 => Details { ..same, title: fresh.title }
    2 => Details { ..same, caption: fresh.caption }
    3 => Details { ..same, body: fresh.body }
    4 | 5 => same
    else => fresh
  }

  rewrite(@rose, id, details)
  if details != same { @model.written.push((id, @model.day)) }
  if not @model.items_in(details.chapter_id).any(item => item.id == id) {
    @model.move([id], details.chapter_id, none)
  }

  for edit item in @model.items {
    if item.id == id { item.details = details }
  }
}

// One item is dragged, or several are ticked. It's refused unless she agrees to just those
// relatives who would gain a chapter.
fn World.move_items(edit self, is_drag: Bool) {
  first = @pick_item() else return
  others = @model.items.map(item => item.id).filter(id => id != first)
  ids = [first] + @pick_some(others, if is_drag { 0 } else { 2 })
  chapter_id = @chapter_or_none()
  next = if is_drag and @dice.below(4) > 0 {
    @dice.choice(@model.items_in(chapter_id).map(item => item.id))
  } else {
    none
  }

  var moved = copy @model
  if next != first { moved.move(ids, chapter_id, next) }
  gainers = @model.relatives.map(relative => relative.id).filter(id => {
    moved.chapter_ids_for(id).any(seen => not @model.chapter_ids_for(id).has(seen))
  })

  for agreed in gainers.map(left_out => gainers.filter(id => id != left_out)) + [copy gainers] {
    reply = if is_drag {
      @rose.post_call(Server.items.move(first, next, chapter_id, agreed))
    } else {
      @rose.post_call(Server.items.move_together(ids, chapter_id, agreed))
    }

    expect (reply.status() < 300) == (agreed == gainers)
  }

  @model = moved
}

fn World.add_chapter(edit self) {
  title = "Chapter {@dice.below(1 << 40)}"
  @model.chapters.push(Chapter { id: add_chapter(@rose, title), title })
}

fn World.rename_chapter(edit self) {
  (id, title) = (@pick_chapter() else return, "Chapter {@dice.below(1 << 40)}")
  rename_chapter(@rose, id, title)
  @model.chapters = @model.chapters.map(it => if it.id == id { Chapter { id, title } } else { it })
}

fn World.move_chapter(edit self) {
  (moved, next) = (@dice.choice(@model.chapters) else return, @chapter_or_none())
  @rose.send(Server.chapters.move(moved.id, next))
  if moved.id == next { return }
  @model.chapters.retain(it => it.id != moved.id)
  at = @model.chapters.find_where(it => it.id == next) else @model.chapters.size
  @model.chapters.insert(at, moved)
}

fn World.delete_chapter(edit self) {
  id = @pick_chapter() else return
  is_empty = @model.items_in(id).is_empty()
  expect (delete_chapter(@rose, id) fails _) != is_empty
  if is_empty { @model.chapters.retain(it => it.id != id) }
}

fn World.delete_item(edit self) {
  id = @pick_item() else return
  is_needed = @model.items.any(item => item.details.sharing.refers_to.has(id))
  expect (erase(@rose, id) fails _) == is_needed
  if not is_needed { @model.items.retain(item => item.id != id) }
}

// Mostly an account that no relative has yet.
fn World.spare_reader(edit self) -> Text? {
  spare = reader_names.filter(name => @model.relative_of(name) is none)
  if @dice.below(5) == 0 { none } else { @dice.choice(spare) }
}

fn World.add_relative(edit self) {
  relative = Relative { id: "", name: "Cousin {@dice.below(1 << 40)}", reader: @spare_reader() }
  id = @rose.send(Server.family.add(relative.contact()))
  @model.relatives.push(Relative { ..relative, id })
}

fn World.change_address(edit self) {
  was = @dice.choice(@model.relatives) else return
  edited = Relative { ..was, reader: @spare_reader() }
  _ = @rose.send(Server.family.update(was.id, Edit.of(was.contact(), edited.contact())))
  @model.relatives = @model.relatives.map(other => if other.id == was.id { edited } else { other })
}

fn World.remove_relative(edit self) {
  relative = @dice.choice(@model.relatives) else return
  removing = Server.family.remove(Seen.of(Member { id: relative.id, contact: relative.contact() }))
  is_needed = @model.is_named(relative.id)
  expect (@rose.send(removing) fails _) == is_needed
  if not is_needed { @model.relatives.retain(other => other.id != relative.id) }
}

// The item may be hidden or deleted, and the reader may be a stranger.
fn World.set_bookmark(edit self) {
  (reader, id) = (@dice.choice(reader_names) else return, @dice.choice(@written_ids) else return)
  is_marked = @dice.below(4) > 0
  marking = Server.bookmarks.set(id, @book, is_marked)
  relative = @model.relative_of(reader) else {
    expect @readers[reader].send(marking) fails e and e.message == not_on_shelf
    return
  }

  if not @model.shows(id, relative.id, @model.day) {
    expect @readers[reader].send(marking) fails e and e.message == "That item isn't in this book."
    return
  }

  @readers[reader].send(marking)
  @model.bookmarks.retain(bookmark => bookmark != (reader, id))
  if is_marked { @model.bookmarks.push((reader, id)) }
}

// The reader may be a stranger.
fn World.set_put_away(edit self) {
  (reader, is_put_away) = (@dice.choice(reader_names) else return, @dice.below(3) > 0)
  putting = Server.books.set_put_away(@book, is_put_away)
  if @model.relative_of(reader) is none {
    expect @readers[reader].send(putting) fails e and e.message == not_on_shelf
    return
  }

  @readers[reader].send(putting)
  @model.put_away_by.retain(other => other != reader)
  if is_put_away { @model.put_away_by.push(reader) }
}

fn World.take_step(edit self) {
  match @dice.below(35) {
    0..=2 => @add_item()
    3..=7 => @edit_item()
    8 | 9 => @move_items(is_drag: true)
    10 | 11 => @delete_item()
    12 => @add_relative()
    13 => @change_address()
    14 => @remove_relative()
    15 | 16 => {
      wait(24h, jumps: 2)
      @model.day += 1
    }
    17 => {
      kill()
      start([])
    }
    18..=20 => @set_put_away()
    21 | 22 => @move_items(is_drag: false)
    23 => @add_chapter()
    24 => @rename_chapter()
    25..=27 => @move_chapter()
    28 => @delete_chapter()
    else => @set_bookmark()
  }
}

// ## Comparing the two

const not_on_shelf = "That scrapbook isn't on your shelf."

// What someone finds by turning the pages. It checks the index as it goes.
fn read_back(contents: Contents) -> List<typesetting.Item> {
  var found = List<typesetting.Item>(), bodies = List<Text>()
  for turned, page in contents.pages {
    expect not page.blocks.is_empty()
    for block in page.blocks {
      match block.part {
        :heading => {
          entry = contents.index[found.size]
          expect entry.page == turned + 1
          writing = Writing {
            kind: entry.kind,
            title: entry.title,
            caption: entry.caption,
            body: "?",
          }

          found.push(typesetting.Item { id: entry.id, writing, refers_to: [] })
          bodies.push("")
        }
        :passage(text) => bodies[bodies.size - 1].add(text)
        :see_also(id) => found[found.size - 1].refers_to.push(id)
      }

      expect block.item_id == found[found.size - 1].id
    }
  }

  expect contents.index.size == found.size
  for i, body in bodies { found[i].writing.body = body }
  found
}

// The edition has just the chapters of these items, numbered from 1. Each begins at the top of a
// page, with its first item.
fn Model.check_chapters(self, contents: Contents, expected: [items.Item]) {
  var begun = List<ChapterEntry>()
  for it in @chapters {
    first = expected.find_where(item => item.details.chapter_id == it.id) else continue
    entry = ChapterEntry {
      number: begun.size + 1,
      title: it.title,
      page: contents.index[first].page,
    }

    page = contents.pages[entry.page - 1]
    expect page.opens == entry and page.blocks[0].item_id == expected[first].id
    for i, item in expected {
      expect (contents.index[i].chapter == entry) == (item.details.chapter_id == it.id)
    }

    begun.push(entry)
  }

  expect contents.pages.filter_map(page => page.opens) == begun
  expect contents.index.map(entry => entry.chapter is none)
    == expected.map(item => item.details.chapter_id is none)
}

fn Model.check_edition(self, opened: Edition, expected: [items.Item]) {
  Edition { contents, last_written, .. } = opened
  expect last_written == @last_written(expected)
  printed = expected.map(item => {
    Details { kind, title, caption, body, sharing, chapter_id } = item.details
    writing = Writing { kind, title, caption, body }
    own = @chapters.first_where(it => it.id == chapter_id)
    typesetting.Item { id: item.id, writing, refers_to: sharing.refers_to, chapter: own }
  })

  expect read_back(contents) == printed.map(item => typesetting.Item { ..item, chapter: none })
  @check_chapters(contents, expected)

  // Its pages break where they would if the other items and chapters had never been written.
  expect contents == typesetting.lay_out(printed)
}

fn World.check_reader(self, name: Str, client: TestClient) {
  shelf = client.send(Server.books.shelf())
  (shelved_ids, put_away_ids) = (shelf.shared.map(it => it.id), shelf.put_away.map(it => it.id))
  relative = @model.relative_of(name) else {
    expect shelved_ids.is_empty() and put_away_ids.is_empty()
    expect edition(client, @book) fails e and e.message == not_on_shelf
    expect client.send(Server.editions.last_written(@book)) fails e and e.message == not_on_shelf
    expect client.send(Server.bookmarks.list(@book)) fails e and e.message == not_on_shelf
    return
  }

  (opened, expected) = (edition(client, @book), @model.items_for(relative.id, @model.day))
  expect shelved_ids + put_away_ids == [@book] and opened.reader_name == relative.name
  expect put_away_ids.has(@book) == @model.put_away_by.has(name)
  @model.check_edition(opened, expected)
  expect client.send(Server.editions.last_written(@book)) == opened.last_written
  expect @rose.send(Server.editions.preview(relative.id, none)) == opened
  expect client.send(Server.bookmarks.list(@book))
    == expected.map(item => item.id).filter(id => @model.bookmarks.has((name, id)))
}

fn World.check(edit self) {
  for name, client in @readers { @check_reader(name, client) }
  @model.check_edition(edition(@rose, @book), @model.in_order())
  expect @rose.send(Server.editions.last_written(@book)) == @model.last_written(@model.items)
  expect @rose.send(Server.items.outline()).chapters == @model.chapters
  expect @rose.send(Server.bookmarks.list(@book)).is_empty()

  relative = @dice.choice(@model.relatives) else return
  day = 1 + @dice.below(@model.day + 2)
  preview = @rose.send(Server.editions.preview(relative.id, march(day)))
  @model.check_edition(preview, @model.items_for(relative.id, day))
}

test "after every step, everyone is sent what the model says" (seed: u64) with scenarios {
  set_time_limit(5m)
  play(() => {
    var world = World(seed)
    for _ in 0..2 { world.add_relative() }
    for _ in 0..world.dice.below(4) { world.add_chapter() }
    for _ in 0..3 { world.add_item() }
    for _ in 0..36 {
      world.take_step()
      world.check()
    }
  })
}
