// Matches what's typed against a list to pick from, other items' titles or an edition. That's done
// in the browser, which only has what its reader may see.
import text_search
import unicode
import ../../share/contents { Contents, Entry }

// ## A list to pick from

// Whether a list offers this name for what was typed. A phone adds a space after each word, and a
// page draws any run of spaces as one.
pub fn offers(name: Str, typed: Str) -> Bool {
  text_search.contains(unicode.words(name).join(" "), unicode.words(typed).join(" "))
}

// ## The titles that her words mention

// Leaves one space on each side of each word, so that "Tea" isn't found in "instead".
pub fn spaced_words(text: Str) -> Text {
  folded = text_search.fold(text)
  " {unicode.split_where(folded, c => not unicode.is_word_char(c)).filter(word => not word.is_empty()).join(" ")} "
}

// `words` comes from `spaced_words`.
pub fn mentions(words: Str, title: Str) -> Bool {
  wanted = spaced_words(title)
  not wanted.is_blank() and words.contains(wanted)
}

expect mentions(spaced_words("We had “plum\ncake”, instead."), each("Plum Cake!", "We"))
expect not mentions(spaced_words(each("We had cake instead.", "")), each("Tea", "?"))

// ## An edition

// Each item's words by its id, in the form in which they're compared. Its chapter's title is among
// them.
pub fn words_by_item(contents: Contents) -> Map<Text, Text> {
  var words = Map.of(
    contents.index,
    entry => (entry.id, "{entry.chapter?.title else ""}\n{entry.title}\n{entry.caption}\n"),
  )
  for page in contents.pages {
    for block in page.blocks {
      if block.part is :passage(text) { words.get_or_insert(block.item_id, "").add(text) }
    }
  }

  Map.of(words.keys(), id => (id, text_search.fold(words[id])))
}

// The entries whose items have every word that was typed.
pub fn matching(index: [Entry], words: Map<Text, Text>, typed: Str) -> List<Entry> {
  wanted = text_search.fold(typed)
  index.filter(
    entry => words.get(entry.id) is some(text) and wanted.words().all(word => text.contains(word))
  )
}
