// Limits how fast one keeper can fill the disk and the memory, which all families share. Each save
// rewrites her book's whole row, which can be 2 MB however little she changed, and an item's words
// besides. So whatever she saves uses up some time, by its size, and she can only get a minute
// ahead of the clock.
import calls
import json
import ../share/lengths { most_dedication_characters, most_name_characters, most_title_characters }
import ../share/sharing { Slot }
import ../share/writing { Writing }
import ./book { Book, most_references, most_relatives }

// At this rate, the largest item can be saved in the largest book every second for as long as she
// likes.
const bytes_per_ms = 2_600

const most_ahead = 1m

pub const too_quick = "You're saving too quickly. Wait a moment, and try again."

// A save's reply is kept for a day, in case its request is repeated. While the store tidies its
// files, that can be in the log, the old snapshot and the new one.
const copies_of_reply = 3

// ## The most that each part takes, in bytes
// These follow the limits. Each ends with an allowance for what no limit changes, which is mostly
// the lengths that are stored beside its parts, with some to spare. If you raise a limit,
// pace.tests says whether `bytes_per_ms` is still enough.

const widest_character = 4
const longest_email = 254
const item_id_size = 20   // items.add makes these.
const store_id_size = 32  // An account, a relative and a chapter each have one.

// The allowance also covers the time zone's name and the cloth.
const longest_cover =
  store_id_size + widest_character * (most_title_characters + most_dedication_characters) + 148

const longest_relative =
  store_id_size + widest_character * most_name_characters + longest_email + 24

const longest_chapter = store_id_size + widest_character * most_title_characters + 18

// With its chapter's id, and its two dates in the allowance. `size_of` adds the ids that it names.
const longest_bare_slot = item_id_size + store_id_size + 28

// Apart from an item's words. It names every relative twice, and JSON adds two quotes and a comma
// to each id. The allowance is for its chapter, its day, the names of its fields and the headers.
const longest_reply =
  2 * most_relatives * (store_id_size + 3) + most_references * (item_id_size + 3) + 1_340

pub fn cost_of_book(book: Book) -> Int {
  longest_cover
    + book.relatives.size * longest_relative
    + book.chapters.size * longest_chapter
    + book.slots.sum(size_of)
    + copies_of_reply * longest_reply
}

fn size_of(slot: Slot) -> Int {
  ids = slot.sharing.named_relatives() + slot.sharing.refers_to
  longest_bare_slot + ids.sum(id => 1 + id.size)
}

// An edit's reply has the words again, and JSON can make those six times as long.
pub fn cost_of_writing(writing: Writing) -> Int {
  texts: [Str] = [writing.title, writing.caption, writing.body]
  texts.sum(text => text.size + copies_of_reply * json.encode(text).size)
}

// `cost` is in bytes, and `used_until` is what her last save returned.
pub fn after_saving(cost: Int, used_until: Moment?, now: Moment) -> Moment {
  // A time that's too far ahead means that the clock was set back, which mustn't lock her out.
  start = if used_until is some(time) and now < time <= now + most_ahead { time } else { now }
  end = start + Duration.from_ms(1 + cost / bytes_per_ms)
  if end > now + most_ahead { fail calls.invalid(too_quick) }
  end
}
