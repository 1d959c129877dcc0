// Packs items into numbered pages, and makes their index. It's only given what a reader may see, so
// nothing that's hidden can leave a gap.
//
// Room is counted in rows of text. A browser wraps the lines itself, so a page stretches on a
// narrow screen, and has the same words and number on every device.
import unicode
import ../share/chapter { Chapter }
import ../share/contents { Block, ChapterEntry, Contents, Entry, Page, page_rows, Rows }
import ../share/writing { Writing }
import ./passages

const row_width = 58

// An item that's up to this long is never split over two pages.
const short_item_rows = 12

// This leaves room below a chapter's title for the tallest heading and passage of an item.
const most_chapter_rows = 6

pub data Item { id: Text, writing: Writing, refers_to: List<Text>, chapter: Chapter? = none }

pub fn lay_out(items: [Item]) -> Contents {
  proved require are_closed(items)

  // Read in order, the pages have every item once, whole, and nothing else.
  claim all_blocks(result.pages) == items.flat_map(blocks_of)
  claim every page in result.pages { is_well_filled(page) }
  claim result.index.size == items.size
  claim every i, entry in result.index { leads_to(entry, items[i], result.pages) }
  claim result.has_full_index()
  claim every i in 0..items.size { is_under_its_chapter(items, result.index, result.pages, i) }
  claim opens_only_listed(result.index, result.pages)

  var index = List<Entry>(), pages = List<Page>()
  for done, item in items {
    invariant all_blocks(pages) == items[..done].flat_map(blocks_of)
    invariant every page in pages { is_well_filled(page) }
    invariant index.size == done and every i, entry in index { leads_to(entry, items[i], pages) }
    invariant every i in 0..done { is_under_its_chapter(items, index, pages, i) }
    invariant opens_only_listed(index, pages)

    previous = index.last()?.chapter
    opens = if item.chapter is some(own) and (done == 0 or items[done - 1].chapter?.id != own.id) {
      some(ChapterEntry {
        number: (previous?.number else 0) + 1,
        title: own.title,
        page: pages.size + 1,
      })
    } else {
      none
    }

    chapter = if item.chapter is none or opens is not none { opens } else { previous }
    page = add_item(edit pages, blocks_of(item), opens)
    Writing { kind, title, caption, .. } = item.writing
    index.push(Entry { id: item.id, kind, title, caption, page, chapter })
  }

  contents = Contents { index, pages }
  prove every item in items { contents.lists(item.id) }
  prove every item in items {
    every block in blocks_of(item) { contents.lists_all_in(block) }
  }

  prove every block in all_blocks(contents.pages) { contents.lists_all_in(block) }
  contents
}

fn blocks_of(item: Item) -> List<Block> {
  claim result.size > 0 and result[0].item_id == item.id and result[0].part is :heading
  claim every i in 1..result.size {
    result[i].item_id == item.id and result[i].part is not :heading
  }

  claim result.flat_map(words_in) == item.writing.body.trim().bytes

  // It ends with a "See…" line for each of its references, in order, and has no others.
  spec first_link = result.size - item.refers_to.size
  claim first_link > 0 and every i in 0..first_link { result[i].part is not :see_also(_) }
  claim every i, id in item.refers_to { result[first_link + i].part == :see_also(id) }

  (item_id, texts) = (item.id, passages.split(item.writing.body.trim()))
  heading: List<Block> = [Block { item_id, part: :heading, rows: heading_rows(item.writing.title) }]
  body = texts.map(text => Block { item_id, part: :passage(text), rows: passage_rows(text) })
  links = item.refers_to.map(id => Block { item_id, part: :see_also(id), rows: 1 })
  proof flat_map_same(body, words_in, texts, text => text.bytes)
  heading + body + links
}

// This includes the space around the item. A title's letters are half as wide again as the text's.
fn heading_rows(title: Str) -> Rows {
  title_rows = (unicode.display_width(title) * 3 / 2).ceil_div(row_width)
  (title_rows + 3).clamp(1, page_rows)
}

fn passage_rows(text: Str) -> Rows {
  gap = if text.count("\n") > 1 { 1 } else { 0 }
  (unicode.display_width(text.trim()).ceil_div(row_width) + gap).clamp(1, page_rows)
}

// Returns the number of the page on which the item begins. That's a new one if it opens a chapter.
fn add_item(edit pages: List<Page>, blocks: [Block], opens: ChapterEntry?) -> Int {
  require blocks.size > 0
  proved require every page in pages { is_well_filled(page) }
  claim all_blocks(pages) == all_blocks(old pages) + blocks
  claim only_grew(old pages, pages) and every page in pages { is_well_filled(page) }
  claim 1 <= result <= pages.size and pages[result - 1].blocks.has(blocks[0])
  claim if opens is not none {
    result == old pages.size + 1
      and pages[result - 1].opens == opens
      and pages[result - 1].blocks[0] == blocks[0]
  }

  claim every at in old pages.size..pages.size {
    pages[at].opens is none or (at == old pages.size and pages[at].opens == opens)
  }

  if opens is none {
    add_block(edit pages, blocks[0], opening_rows(blocks))
  } else {
    pages.push(Page { blocks: [blocks[0]], opens })
  }

  first_page = pages.size
  for i in 1..blocks.size { add_block(edit pages, blocks[i], blocks[i].rows) }

  first_page
}

// The room that an item needs to begin on a page. A heading is never left alone at the foot of one.
fn opening_rows(blocks: [Block]) -> Int {
  whole = rows_in(blocks)
  if whole <= short_item_rows { whole } else { rows_in(blocks[..min(3, blocks.size)]) }
}

// Turns to a new page unless the last one has `room` rows left.
fn add_block(edit pages: List<Page>, block: Block, room: Int) {
  proved require every page in pages { is_well_filled(page) }
  claim all_blocks(pages) == all_blocks(old pages) + [block]
  claim only_grew(old pages, pages) and every page in pages { is_well_filled(page) }
  claim pages.size > 0 and pages[pages.size - 1].blocks.has(block)
  claim every at in old pages.size..pages.size { pages[at].opens is none }

  if pages.last() is some(last) and max(room, block.rows) <= rows_left(last) {
    pages[pages.size - 1].blocks.push(block)
  } else {
    pages.push(Page { blocks: [block] })
  }
}

// The title that a chapter's later pages carry is in the margin, as a page's number is.
fn rows_left(page: Page) -> Int {
  title_rows = if page.opens is some(chapter) {
    min(heading_rows(chapter.title), most_chapter_rows)
  } else {
    0
  }

  page_rows - title_rows - rows_in(page.blocks)
}

fn rows_in(blocks: [Block]) -> Int { blocks.sum(block => Int(block.rows)) }

// ## What the claims mean

// Each of these items refers only to others among them.
pub spec fn are_closed(items: [Item]) -> Bool {
  every item in items {
    every target in item.refers_to {
      any other in items { other.id == target }
    }
  }
}

spec fn all_blocks(pages: [Page]) -> [Block] { pages.flat_map(page => page.blocks) }

spec fn words_in(block: Block) -> [u8] {
  if block.part is :passage(text) { text.bytes } else { [] }
}

spec fn is_well_filled(page: Page) -> Bool {
  page.blocks.size > 0 and page.blocks.sum(block => Int(block.rows)) <= page_rows
}

// The entry has the item's kind, title and caption, and the number of a page that has its heading.
spec fn leads_to(entry: Entry, item: Item, pages: [Page]) -> Bool {
  entry.id == item.id
    and entry.kind == item.writing.kind
    and entry.title == item.writing.title
    and entry.caption == item.writing.caption
    and 1 <= entry.page <= pages.size
    and any block in pages[entry.page - 1].blocks {
      block.item_id == item.id and block.part is :heading
    }
}

// An item is listed under the same chapter as the one before, or under none, or else begins the
// next. That has the next number and its own title, and opens the page that the item is first on.
spec fn is_under_its_chapter(items: [Item], index: [Entry], pages: [Page], at: Int) -> Bool {
  own = items[at].chapter else return index[at].chapter is none
  previous = if at > 0 { index[at - 1].chapter } else { none }
  if at > 0 and items[at - 1].chapter?.id == own.id { return index[at].chapter == previous }
  index[at].chapter is some(listed)
    and listed.number == (previous?.number else 0) + 1
    and listed.title == own.title
    and listed.page == index[at].page
    and 1 <= listed.page <= pages.size
    and pages[listed.page - 1].opens == listed
    and pages[listed.page - 1].blocks.first() is some(first)
    and first.item_id == items[at].id
    and first.part is :heading
}

// A page only opens a chapter that the index says begins there.
spec fn opens_only_listed(index: [Entry], pages: [Page]) -> Bool {
  every at, page in pages {
    if page.opens is some(opened) {
      opened.page == at + 1 and any entry in index { entry.chapter == opened }
    }
  }
}

spec fn only_grew(before: [Page], after: [Page]) -> Bool {
  before.size <= after.size and every i, page in before {
    after[i].opens == page.opens
      and after[i].blocks.first() == page.blocks.first()
      and every block in page.blocks { after[i].blocks.has(block) }
  }
}
