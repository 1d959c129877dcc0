// The inside of an edition, as the server sends it to the page.
import ./writing { Kind }

// How many rows of text a page has room for.
pub const page_rows = 22

pub type Rows = Int where 1 <= it <= page_rows

// `see_also` has the id of an item that this one refers to.
pub type Part = heading | passage(Text) | see_also(Text)

// A part of an item that stays on one page.
pub data Block { item_id: Text, part: Part, rows: Rows }

// A chapter as one edition has it. Each numbers its own from 1, and `page` is where this one
// begins.
pub data ChapterEntry { number: Int, title: Text, page: Int }

// `opens` is the chapter that begins at the top of this page.
pub data Page { blocks: List<Block>, opens: ChapterEntry? = none }

// A line of the index. Pages are numbered from 1.
pub data Entry {
  key id: Text,
  kind: Kind,
  title: Text,
  caption: Text,
  page: Int,
  chapter: ChapterEntry? = none,
}

pub data Contents { index: List<Entry>, pages: List<Page> }

// The page looks up each block's item in the index, and the target of each "See…" line.
pub spec fn Contents.has_full_index(self) -> Bool {
  every page in @pages {
    every block in page.blocks { @lists_all_in(block) }
  }
}

pub spec fn Contents.lists_all_in(self, block: Block) -> Bool {
  @lists(block.item_id) and (block.part is not :see_also(id) or @lists(id))
}

pub spec fn Contents.lists(self, id: Text) -> Bool {
  any entry in @index { entry.id == id }
}
