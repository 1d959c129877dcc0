import ../share/sharing { Sharing }

// Each letter is an item's chapter, and a dash is an item in none. The book has "a" and then "b".
fn may_be_saved(letters: Str) -> Bool {
  sharing = Sharing { audience: :family, surprise: none, refers_to: [] }
  ids = letters.words().list().map(letter => if letter == "-" { none } else { some(Text(letter)) })
  slots = List.filled_by(ids.size, i => Slot { id: "{i}", sharing, chapter_id: ids[i] })
  is_grouped(["a", "b"].map(id => Chapter { id, title: id }), slots)
}

// The mutations never break this rule, so nothing else would notice if it were weakened.
test "a book's items are those in no chapter, and then each of its own chapters' in turn" {
  expect may_be_saved(each("", "- -", "- a a b", "b"))
  expect not may_be_saved(each("a -", "b a", "a b a", "c", "a c"))
}
