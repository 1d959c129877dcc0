// Searches an edition in the browser, which only has what its reader may see.
import text_search
import ../../share/contents { Contents, Entry }

// Each item's words by its id, in the form in which they're compared. Its chapter's title is among
// them.
pub fn words_by_item(contents: Contents) -> Map<Text, Text> {
  var words = Map.of(
    contents.index,
    entry => (entry.id, "{entry.chapter?.title else ""}\n{entry.title}\n{entry.caption}\n"),
  )
  for page in contents.pages {
    for block in page.blocks {
      if block.part is :passage(text) { words.get_or_insert(block.item_id, "").add(text) }
    }
  }

  Map.of(words.keys(), id => (id, text_search.fold(words[id])))
}

// The entries whose items have every word that was typed.
pub fn matching(index: [Entry], words: Map<Text, Text>, typed: Str) -> List<Entry> {
  wanted = text_search.fold(typed)
  index.filter(
    entry => words.get(entry.id) is some(text) and wanted.words().all(word => text.contains(word))
  )
}
