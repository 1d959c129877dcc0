import calls { Edit }
import server/scenarios { wait }
import ../share/chapter { Chapter }
import ../share/cover { Cover }
import ../share/sharing { Sharing, Slot, Surprise }
import ./book { most_chapters, most_items, Relative }
import ./helpers { keeper, story, write }
import ./items
import ./main { play }

// Each item names every relative twice, and refers to all that it may. Its ids are as long as real
// ones.
fn largest_book() -> Book {
  everyone = List.filled_by(most_relatives, i => "{i.zero_pad(32)}")
  ids = List.filled_by(most_items, i => "{i.zero_pad(20)}")
  sharing = Sharing {
    audience: :chosen(everyone),
    surprise: Surprise { kept_from: everyone, until: none },
    refers_to: ids[..most_references],
  }

  Book {
    cover: Cover { title: "Ours" },
    zone: "UTC",
    relatives: everyone.map(id => Relative { id, name: "Cousin", email: none }),
    slots: ids.map(id => Slot { id, sharing, chapter_id: "chapter 0" }),
    chapters: List.filled_by(most_chapters, i => Chapter { id: "chapter {i}", title: "Part {i}" }),
  }
}

// The most bytes that a character can take in the store, and the most in a reply.
const widest_characters: [Str] = ["🍰", "\u{1}"]

fn largest_cost(character: Str) -> Int {
  (title, body) = (character.repeat(most_title_characters), character.repeat(12_000))
  cost_of_book(largest_book())
    + cost_of_writing(Writing { kind: :note, title, caption: title, body })
}

test "the largest item in the largest book can be saved every second" {
  set_time_limit(120s)
  (cost, start) = (largest_cost(widest_characters[each(0, 1)]), Clock.now())

  // Each save is paid for before the next, so they never add up. Its two parts are rounded up
  // apart.
  first = after_saving(cost, none, start)
  expect first + 1ms <= start + 1s and after_saving(cost, first, start + 1s) == first + 1s
}

test "a flood is stopped, and she can save again a second later, or if the clock is set back" {
  set_time_limit(120s)
  (cost, now) = (largest_cost("\u{1}"), Clock.now())
  var used_until = now
  for _ in 0..61 { used_until = after_saving(cost, used_until, now) }
  expect after_saving(cost, used_until, now) fails _
  expect after_saving(cost, used_until, now + 1s) <= now + 61s
  expect after_saving(cost, used_until, now - 24h) <= now - 24h + 1s
}

test "a keeper who saves a long item once a second for two minutes is never refused"
    with scenarios {
  set_time_limit(120s)
  play(() => {
    rose = keeper()
    notes = ["🍰", "🍋"].map(it => story("Cakes", body: it.repeat(12_000)))
    id = write(rose, notes[0])
    for second in 0..120 {
      wait(1s)
      (was, edited) = (notes[second % 2], notes[1 - second % 2])
      expect rose.send(Server.items.update(id, Edit.of(was, edited))) == edited
    }
  })
}
