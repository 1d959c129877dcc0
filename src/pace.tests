import ../share/chapter { Chapter }
import ../share/cover { Cover }
import ../share/sharing { Sharing, Slot, Surprise }
import ./book { most_chapters, most_items, most_relatives, Relative }

// Each item names every relative twice, and refers to 20 others.
fn largest_book() -> Book {
  everyone = List.filled_by(most_relatives, i => "relative {i}")
  ids = List.filled_by(most_items, i => "item {i}")
  sharing = Sharing {
    audience: :chosen(everyone),
    surprise: Surprise { kept_from: everyone, until: none },
    refers_to: ids[..20],
  }

  Book {
    cover: Cover { title: "Ours" },
    zone: "UTC",
    relatives: everyone.map(id => Relative { id, name: "Cousin", email: none }),
    slots: ids.map(id => Slot { id, sharing, chapter_id: "chapter 0" }),
    chapters: List.filled_by(most_chapters, i => Chapter { id: "chapter {i}", title: "Part {i}" }),
  }
}

test "the largest book can be saved every second" {
  set_time_limit(120s)
  (book, start) = (largest_book(), Clock.now())

  // Each save is paid for before the next, so they never add up.
  first = after_saving(book, none, start)
  expect first <= start + 1s and after_saving(book, first, start + 1s) == first + 1s
}

test "a flood is stopped, and she can save again a second later, or if the clock is set back" {
  set_time_limit(120s)
  (book, now) = (largest_book(), Clock.now())
  var used_until = now
  for _ in 0..61 { used_until = after_saving(book, used_until, now) }
  expect after_saving(book, used_until, now) fails _
  expect after_saving(book, used_until, now + 1s) <= now + 61s
  expect after_saving(book, used_until, now - 24h) <= now - 24h + 1s
}
