// Limits how fast one keeper can write to the disk. Each save rewrites her book's whole row, which
// can be 2 MB however little she changed, and a flood of those would fill the disk for everyone.
// So a save uses up some time, and she can only get a minute ahead of the clock.
import calls
import ./book { Book }

// At this rate, the largest book can be saved every second for as long as she likes.
const ids_per_ms = 75

const most_ahead = 1m

// `used_until` is what her last save returned.
pub fn after_saving(book: Book, used_until: Moment?, now: Moment) -> Moment {
  // A time that's too far ahead means that the clock was set back, which mustn't lock her out.
  start = if used_until is some(time) and now < time <= now + most_ahead { time } else { now }
  end = start + Duration.from_ms(1 + ids_in(book) / ids_per_ms)
  if end > now + most_ahead {
    fail calls.invalid("You're saving too quickly. Wait a moment, and try again.")
  }

  end
}

// A rough size, in ids. A relative's name and address can take as much room as 16, and so can a
// chapter's title.
fn ids_in(book: Book) -> Int {
  (book.relatives.size + book.chapters.size) * 16
    + book.slots.sum(slot => 1 + slot.sharing.named_relatives().size + slot.sharing.refers_to.size)
    + book.slots.count(slot => slot.chapter_id is not none)
}
