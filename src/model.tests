// Compares the real server with a slow, plain model. At random, the keeper changes her items and
// her family, readers set bookmarks and put the book away, and days pass. The model calls nothing
// in share/sharing.stet.
import calls { Edit, Seen }
import random
import server/scenarios { TestClient, kill, start, wait }
import ../share/contents { Contents }
import ../share/sharing { Audience, Sharing, Surprise }
import ../share/writing { Kind, Writing }
import ./account { joined }
import ./bookmarks
import ./books
import ./editions
import ./family { Contact, Member }
import ./helpers { book_id, contact, edition, erase, keeper, march, rewrite, write }
import ./items { Details }
import ./main { play }
import ./typesetting

// ## The model

// `reader` is the name of the account that has their address.
data Relative { id: Text, name: Text, reader: Text? }

data Model {
  day: Int = 1,  // of March
  relatives: List<Relative> = [],
  items: List<items.Item> = [],
  bookmarks: List<(Text, Text)> = [],  // a reader, and an item's id
  put_away_by: List<Text> = [],
}

fn is_meant_for(sharing: Sharing, relative_id: Str, day: Int) -> Bool {
  if sharing.surprise is some(surprise) and surprise.kept_from.has(relative_id) {
    if day < (surprise.until?.day else return false) { return false }
  }

  sharing.audience is :family or (sharing.audience is :chosen(ids) and ids.has(relative_id))
}

// An item is shown if all that it leads to is meant for the relative.
fn Model.shows(self, item_id: Str, relative_id: Str, day: Int) -> Bool {
  var reached: List<Text> = [item_id], done = 0
  while done < reached.size {
    item = @items.first_where(it => it.id == reached[done]) else return false
    if not is_meant_for(item.details.sharing, relative_id, day) { return false }
    reached.extend(item.details.sharing.refers_to.filter(id => not reached.has(id)))
    done += 1
  }

  true
}

fn Model.items_for(self, relative_id: Str, day: Int) -> List<items.Item> {
  @items.filter(item => @shows(item.id, relative_id, day))
}

fn Model.relative_of(self, reader: Str) -> Relative? {
  @relatives.first_where(relative => relative.reader == reader)
}

fn Model.is_named(self, relative_id: Str) -> Bool {
  @items.any(item => {
    Sharing { audience, surprise, .. } = item.details.sharing
    (audience is :chosen(ids) and ids.has(relative_id))
      or surprise?.kept_from.has(relative_id) == true
  })
}

fn Relative.contact(self) -> Contact {
  contact(@name, if @reader is some(name) { "{name}@example.com" } else { "" })
}

// ## Random steps, on both the server and the model

const reader_names: List<Text> = ["Tom", "Maya", "Walter"]

// `written_ids` has the deleted items too.
data World {
  rose: TestClient,
  readers: Map<Text, TestClient>,
  book: Text,
  dice: random.Rng,
  model: Model = Model {},
  written_ids: List<Text> = [],
}

fn World.new(seed: u64) -> World {
  (rose, readers) = (keeper(), Map.of(reader_names, name => (name, joined(name))))
  World { book: book_id(rose), rose, readers, dice: random.new(seed) }
}

// Up to `most` of the ids, in any order.
fn World.pick_some(edit self, ids: [Text], most: Size) -> List<Text> {
  count = min(@dice.below(most + 1), ids.size)
  @dice.sample(ids, count)
}

fn World.pick_item(edit self) -> Text? { @dice.choice(@model.items.map(item => item.id)) }

fn World.any_sharing(edit self, item_id: Str) -> Sharing {
  relative_ids = @model.relatives.map(relative => relative.id)
  (chosen, kept_from) = (@pick_some(relative_ids, 2), @pick_some(relative_ids, 2))
  audience: Audience = match @dice.below(8) {
    0 => :keeper_only
    1 | 2 if not chosen.is_empty() => :chosen(chosen)
    else => :family
  }

  until = if @dice.below(4) == 0 { none } else { some(march(@model.day + 1 + @dice.below(2))) }
  is_surprise = not kept_from.is_empty() and @dice.below(2) == 0
  Sharing {
    audience,
    surprise: if is_surprise { Surprise { kept_from, until } } else { none },
    refers_to: @pick_some(@model.items.map(item => item.id).filter(id => id != item_id), 2),
  }
}

fn World.any_details(edit self, item_id: Str) -> Details {
  label = @dice.below(1_000_000)
  Details {
    kind: Kind.all[@dice.below(Kind.all.size)],
    title: "Item {label}",
    caption: "Caption {label}",
    body: "This is a line of item {label}.\n".repeat(@dice.below(24)) + "The end.",
    sharing: @any_sharing(item_id),
  }
}

fn World.add_item(edit self) {
  details = @any_details("")
  id = write(@rose, details)
  @model.items.push(items.Item { id, details })
  @written_ids.push(id)
}

fn World.edit_item(edit self) {
  id = @pick_item() else return
  details = @any_details(id)
  rewrite(@rose, id, details)
  for edit item in @model.items {
    if item.id == id { item.details = details }
  }
}

fn World.move_item(edit self) {
  id = @pick_item() else return
  next = if @dice.below(4) == 0 { none } else { @pick_item() }
  @rose.send(Server.items.move(id, next))
  if id == next { return }
  moved = @model.items.filter(item => item.id == id)
  @model.items.retain(item => item.id != id)
  at = @model.items.find_where(item => item.id == next) else @model.items.size
  @model.items.insert(at, moved[0])
}

fn World.delete_item(edit self) {
  id = @pick_item() else return
  is_needed = @model.items.any(item => item.details.sharing.refers_to.has(id))
  expect (erase(@rose, id) fails _) == is_needed
  if not is_needed { @model.items.retain(item => item.id != id) }
}

// Mostly an account that no relative has yet.
fn World.spare_reader(edit self) -> Text? {
  spare = reader_names.filter(name => @model.relative_of(name) is none)
  if @dice.below(5) == 0 { none } else { @dice.choice(spare) }
}

fn World.add_relative(edit self) {
  relative = Relative { id: "", name: "Cousin {@dice.below(1 << 40)}", reader: @spare_reader() }
  id = @rose.send(Server.family.add(relative.contact()))
  @model.relatives.push(Relative { ..relative, id })
}

fn World.change_address(edit self) {
  was = @dice.choice(@model.relatives) else return
  now = Relative { ..was, reader: @spare_reader() }
  _ = @rose.send(Server.family.update(was.id, Edit.of(was.contact(), now.contact())))
  @model.relatives = @model.relatives.map(other => if other.id == was.id { now } else { other })
}

fn World.remove_relative(edit self) {
  relative = @dice.choice(@model.relatives) else return
  removing = Server.family.remove(Seen.of(Member { id: relative.id, contact: relative.contact() }))
  is_needed = @model.is_named(relative.id)
  expect (@rose.send(removing) fails _) == is_needed
  if not is_needed { @model.relatives.retain(other => other.id != relative.id) }
}

// The item may be hidden or deleted, and the reader may be a stranger.
fn World.set_bookmark(edit self) {
  (reader, id) = (@dice.choice(reader_names) else return, @dice.choice(@written_ids) else return)
  is_marked = @dice.below(4) > 0
  marking = Server.bookmarks.set(id, @book, is_marked)
  relative = @model.relative_of(reader) else {
    expect @readers[reader].send(marking) fails e and e.message == not_on_shelf
    return
  }

  if not @model.shows(id, relative.id, @model.day) {
    expect @readers[reader].send(marking) fails e and e.message == "That item isn't in this book."
    return
  }

  @readers[reader].send(marking)
  @model.bookmarks.retain(bookmark => bookmark != (reader, id))
  if is_marked { @model.bookmarks.push((reader, id)) }
}

// The reader may be a stranger.
fn World.set_put_away(edit self) {
  (reader, is_put_away) = (@dice.choice(reader_names) else return, @dice.below(3) > 0)
  putting = Server.books.set_put_away(@book, is_put_away)
  if @model.relative_of(reader) is none {
    expect @readers[reader].send(putting) fails e and e.message == not_on_shelf
    return
  }

  @readers[reader].send(putting)
  @model.put_away_by.retain(other => other != reader)
  if is_put_away { @model.put_away_by.push(reader) }
}

fn World.take_step(edit self) {
  match @dice.below(27) {
    0..=2 => @add_item()
    3..=7 => @edit_item()
    8 | 9 => @move_item()
    10 | 11 => @delete_item()
    12 => @add_relative()
    13 => @change_address()
    14 => @remove_relative()
    15 | 16 => {
      wait(24h, jumps: 2)
      @model.day += 1
    }
    17 => {
      kill()
      start([])
    }
    18..=20 => @set_put_away()
    else => @set_bookmark()
  }
}

// ## Comparing the two

const not_on_shelf = "That scrapbook isn't on your shelf."

// What someone finds by turning the pages. It checks the index as it goes.
fn read_back(contents: Contents) -> List<typesetting.Item> {
  var found = List<typesetting.Item>(), bodies = List<Text>()
  for turned, page in contents.pages {
    expect not page.blocks.is_empty()
    for block in page.blocks {
      match block.part {
        :heading => {
          entry = contents.index[found.size]
          expect entry.page == turned + 1
          writing = Writing {
            kind: entry.kind,
            title: entry.title,
            caption: entry.caption,
            body: "?",
          }

          found.push(typesetting.Item { id: entry.id, writing, refers_to: [] })
          bodies.push("")
        }
        :passage(text) => bodies[bodies.size - 1].add(text)
        :see_also(id) => found[found.size - 1].refers_to.push(id)
      }

      expect block.item_id == found[found.size - 1].id
    }
  }

  expect contents.index.size == found.size
  for i, body in bodies { found[i].writing.body = body }
  found
}

fn check_contents(contents: Contents, expected: [items.Item]) {
  printed = expected.map(item => {
    Details { kind, title, caption, body, sharing, .. } = item.details
    writing = Writing { kind, title, caption, body }
    typesetting.Item { id: item.id, writing, refers_to: sharing.refers_to }
  })

  expect read_back(contents) == printed

  // Its pages break where they would if the other items had never been written.
  expect contents == typesetting.lay_out(printed)
}

fn World.check_reader(self, name: Str, client: TestClient) {
  shelf = client.send(Server.books.shelf())
  (shelved_ids, put_away_ids) = (shelf.shared.map(it => it.id), shelf.put_away.map(it => it.id))
  relative = @model.relative_of(name) else {
    expect shelved_ids.is_empty() and put_away_ids.is_empty()
    expect edition(client, @book) fails e and e.message == not_on_shelf
    expect client.send(Server.bookmarks.list(@book)) fails e and e.message == not_on_shelf
    return
  }

  (opened, expected) = (edition(client, @book), @model.items_for(relative.id, @model.day))
  expect shelved_ids + put_away_ids == [@book] and opened.reader_name == relative.name
  expect put_away_ids.has(@book) == @model.put_away_by.has(name)
  check_contents(opened.contents, expected)
  expect @rose.send(Server.editions.preview(relative.id, none)) == opened
  expect client.send(Server.bookmarks.list(@book))
    == expected.map(item => item.id).filter(id => @model.bookmarks.has((name, id)))
}

fn World.check(edit self) {
  for name, client in @readers { @check_reader(name, client) }
  check_contents(edition(@rose, @book).contents, @model.items)
  expect @rose.send(Server.bookmarks.list(@book)).is_empty()

  relative = @dice.choice(@model.relatives) else return
  day = 1 + @dice.below(@model.day + 2)
  preview = @rose.send(Server.editions.preview(relative.id, march(day)))
  check_contents(preview.contents, @model.items_for(relative.id, day))
}

test "after every step, everyone is sent what the model says" (seed: u64) with scenarios {
  set_time_limit(5m)
  play(() => {
    var world = World(seed)
    for _ in 0..2 { world.add_relative() }
    for _ in 0..3 { world.add_item() }
    for _ in 0..28 {
      world.take_step()
      world.check()
    }
  })
}
