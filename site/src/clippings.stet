// Gathers a page's blocks into what's drawn for each item.
import ../../share/contents { Contents, Entry }

// As much of one item as is on one page.
pub data Clipping {
  entry: Entry,
  is_start: Bool,
  runs_on: Bool = false,
  text: Text = "",
  see_also: List<Entry> = [],
}

// Pages are numbered from 1.
pub fn on_page(contents: Contents, number: Int) -> List<Clipping> {
  var clippings = List<Clipping>()
  page = contents.pages.get(number - 1) else return clippings
  next_item_id = contents.pages.get(number)?.blocks.first()?.item_id
  for block in page.blocks {
    if clippings.last()?.entry.id != block.item_id {
      clippings.push(Clipping {
        entry: entry_for(contents, block.item_id),
        is_start: block.part is :heading,
        runs_on: next_item_id == block.item_id,
      })
    }

    edit clipping = clippings[clippings.size - 1]
    match block.part {
      :heading => {}
      :passage(text) => clipping.text.add(text)
      :see_also(id) => clipping.see_also.push(entry_for(contents, id))
    }
  }

  clippings
}

// The server is proved to send only such editions. This never runs.
pub fn every_page_can_be_drawn(contents: Contents, number: Size) {
  proved require contents.has_full_index()
  claim never panics

  _ = on_page(contents, number)
}

fn entry_for(contents: Contents, id: Str) -> Entry {
  contents.index.first_where(entry => entry.id == id) else panic("the index has every item")
}
