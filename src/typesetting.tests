import ../share/titles { Title }

// An item that takes four rows for its heading, and one for each line.
fn item_of(id: Str, line_count: Int) -> Item {
  writing = Writing {
    kind: :note,
    title: "Item {id}",
    caption: "",
    body: "line\n".repeat(line_count),
  }

  Item { id, writing, refers_to: [] }
}

fn laid_out(line_counts: [Int]) -> Contents {
  lay_out(List.filled_by(line_counts.size, i => item_of("{i}", line_counts[i])))
}

fn first_pages(line_counts: [Int]) -> List<Int> { laid_out(line_counts).index.map(it => it.page) }

test "items share a page until it's full" {
  expect first_pages([7, 7, 1]) == [1, 1, 2]
  expect laid_out([7, 7, 1]).pages.size == 2
  expect laid_out([]).pages.is_empty()
}

test "a short item moves to the next page whole, and a long one runs on" {
  expect laid_out([7, 8]).pages.map(page => page.blocks.size) == [8, 9]
  expect laid_out([7, 9]).pages.map(page => page.blocks.size) == [16, 2]
  expect first_pages([60, 1]) == [1, 4]
}

test "a heading keeps its first lines with it" {
  expect first_pages([12, 30]) == [1, 1]
  expect first_pages([13, 30]) == [1, 2]
}

test "the pages read back as the items' texts, each under one heading" (bodies: List<(Text, u8)>) {
  var items = List<Item>()
  for i, (text, times) in bodies {
    var item = item_of("{i}", 1)
    item.writing.body = writing.Body.of(text.repeat(times)) else continue
    items.push(item)
  }

  var read_back = List<(Text, Text)>()
  for block in lay_out(items).pages.flat_map(page => page.blocks) {
    if block.part is :heading { read_back.push((block.item_id, "")) }
    if block.part is :passage(text) { read_back[read_back.size - 1].1.add(text) }
  }

  expect read_back == items.map(item => (item.id, Text(item.writing.body.trim())))
}

// Each item is given as its chapter's title, which is empty for none, and its number of lines.
fn in_chapters(items: [(Str, Int)]) -> Contents {
  lay_out(List.filled_by(items.size, i => {
    (title, line_count) = items[i]
    own = Title.of(title).map(it => Chapter { id: it, title: it })
    Item { ..item_of("{i}", line_count), chapter: own }
  }))
}

test "a chapter begins a new page, and its title takes room on just that one" {
  contents = in_chapters([("", 1), ("A", 5), ("A", 5), ("A", 7), ("A", 7), ("B", 5), ("B", 6)])
  expect contents.index.map(entry => entry.page) == [1, 2, 2, 3, 3, 4, 5]
  expect contents.index.map(entry => entry.chapter?.number else 0) == [0, 1, 1, 1, 1, 2, 2]
  expect contents.pages.map(page => page.opens?.title else "") == ["", "A", "", "B", ""]
}

test "under the longest title, a short item is whole, and any item has some of its words" {
  title = "漢".repeat(80)
  expect in_chapters([(title, 8)]).pages.size == 1

  writing = Writing { kind: :note, title, caption: "", body: "漢".repeat(200) + "\n\nThe end." }
  tallest = Item { id: "0", writing, refers_to: [], chapter: Chapter { id: "0", title } }
  expect lay_out([tallest]).pages[0].blocks[1].part is :passage(_)
}
