// Draws a drag at once, while it's still being saved.

// Each move has a row's id, and that of the row which it goes before, or none to go last.
pub fn with_moves<T: Copy>(saved: [T], moves: [(Text, Text?)], id_of: fn(T) -> Text) -> List<T> {
  var ordered: List<T> = saved
  for (id, before) in moves {
    moved = ordered.remove(ordered.find_where(row => id_of(row) == id) else continue)
    ordered.insert(ordered.find_where(row => id_of(row) == before) else ordered.size, moved)
  }

  ordered
}

// Another device may have deleted a row that a move names.
expect with_moves([1, 2, 3], [("3", "1"), ("9", "2"), ("1", "9")], row => "{row}") == [3, 2, 1]
