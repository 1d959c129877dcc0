// Limits how fast one keeper can fill the disk and the memory, which all families share. Each save
// rewrites her book's whole row, which can be 2 MB however little she changed, and an item's words
// besides. So whatever she saves uses up some time, by its size, and she can only get a minute
// ahead of the clock.
import calls
import json
import ../share/sharing { Slot }
import ../share/writing { Writing }
import ./book { Book }

// At this rate, the largest item can be saved in the largest book every second for as long as she
// likes.
const bytes_per_ms = 2_600

const most_ahead = 1m

pub const too_quick = "You're saving too quickly. Wait a moment, and try again."

// A save's reply is kept for a day, in case its request is repeated. While the store tidies its
// files, that can be in the log, the old snapshot and the new one.
const copies_of_reply = 3

// Apart from an item's words. The longest has all that an item can name.
const longest_reply = 6_000

// The most that each of these takes in a book's row, with its id.
const longest_cover = 1_300
const longest_relative = 550
const longest_chapter = 370
const longest_bare_slot = 80

pub fn cost_of_book(book: Book) -> Int {
  longest_cover
    + book.relatives.size * longest_relative
    + book.chapters.size * longest_chapter
    + book.slots.sum(size_of)
    + copies_of_reply * longest_reply
}

fn size_of(slot: Slot) -> Int {
  ids = slot.sharing.named_relatives() + slot.sharing.refers_to
  longest_bare_slot + ids.sum(id => 1 + id.size)
}

// An edit's reply has the words again, and JSON can make those six times as long.
pub fn cost_of_writing(writing: Writing) -> Int {
  texts: [Str] = [writing.title, writing.caption, writing.body]
  texts.sum(text => text.size + copies_of_reply * json.encode(text).size)
}

// `cost` is in bytes, and `used_until` is what her last save returned.
pub fn after_saving(cost: Int, used_until: Moment?, now: Moment) -> Moment {
  // A time that's too far ahead means that the clock was set back, which mustn't lock her out.
  start = if used_until is some(time) and now < time <= now + most_ahead { time } else { now }
  end = start + Duration.from_ms(1 + cost / bytes_per_ms)
  if end > now + most_ahead { fail calls.invalid(too_quick) }
  end
}
