// A scrapbook as it's saved, and what's always true of one. Mutations check these things first, so
// that they can explain a refusal. A Book that broke one couldn't be made at all.
part book_proofs

import calls
import email { Email }
import time
import tzdata
import ../share/chapter { Chapter }
import ../share/cover { Cover }
import ../share/lengths { most_name_characters }
import ../share/sharing { Slot }

pub const most_relatives = 60
pub const most_items = 500
pub const most_chapters = 40
pub const most_references = 20

pub type PersonName = Text
  where not it.is_blank() and it.char_count() <= most_name_characters,
    "Enter a name of up to 60 characters."

// Whoever has confirmed this address reads as this relative. With none, nobody does.
pub data Relative { key id: Text, name: PersonName, email: Email? }

// `zone` is the name of the time zone in which the book's days begin. `slots` are in the
// keeper's order.
pub data Book {
  cover: Cover,
  zone: Text,
  relatives: List<Relative> = [],
  slots: List<Slot> = [],
  chapters: List<Chapter> = [],
}
  where are_distinct(relatives.map(relative => relative.id))
    and are_distinct(relatives.filter_map(relative => relative.address()))
    and are_distinct(slots.map(slot => slot.id))
    and has_no_loose_ends(relatives, slots)
    and are_distinct(chapters.map(chapter => chapter.id))
    and is_grouped(chapters, slots)

pub fn are_distinct(texts: [Text]) -> Bool {
  claim result == texts.all_distinct(text => text)

  Set.of(texts).size == texts.size
}

// Every relative and item that an item names is in the book.
fn has_no_loose_ends(relatives: [Relative], slots: [Slot]) -> Bool {
  claim if result { sharing.is_closed(slots) }

  relative_ids = Set.of(relatives.map(relative => relative.id))
  item_ids = Set.of(slots.map(slot => slot.id))
  slots.all(slot => {
    slot.sharing.named_relatives().all(id => relative_ids.has(id))
      and slot.sharing.refers_to.all(id => item_ids.has(id))
  })
}

// Each item's chapter is in the book. Those in none come first, and then each chapter's in turn.
fn is_grouped(chapters: [Chapter], slots: [Slot]) -> Bool {
  ranks = slots.map(slot => rank(chapters, slot.chapter_id))
  ranks.all(it => it <= chapters.size) and ranks.is_sorted()
}

// Counts the chapters from 1, after the items in none. One that isn't there comes after them all.
fn rank(chapters: [Chapter], chapter_id: Text?) -> Int {
  id = chapter_id else return 0
  1 + (chapters.find_where(chapter => chapter.id == id) else chapters.size)
}

pub fn Book.today(self, now: Moment) -> time.Date { day_in(@zone, now) }

pub fn day_in(zone: Str, now: Moment) -> time.Date {
  tzdata.load(zone)?.to_local(now).date else panic("a zone is checked before it's saved")
}

pub fn Relative.address(self) -> Text? { @email.map(email => "{email}") }

pub fn Book.has_relative(self, id: Str) -> Bool { @relatives.any(relative => relative.id == id) }

pub fn Book.relative(self, id: Str) -> Relative {
  @relatives.first_where(relative => relative.id == id)
    else fail calls.not_found("That relative has been removed from your book.")
}

pub fn Book.relative_at(self, address: Str) -> Relative? {
  claim if result is some(found) {
    @relatives.has(found) and found.email is some(email) and "{email}" == address
  } else {
    every relative in @relatives { relative.email is not some(email) or "{email}" != address }
  }

  @relatives.first_where(relative => relative.address() == address)
}

pub fn Book.slot(self, id: Str) -> Slot { @slots[@position_of(id)] }

fn Book.position_of(self, id: Str) -> Size {
  @slots.find_where(slot => slot.id == id) else fail calls.not_found("That item has been deleted.")
}

// The item goes last in its chapter.
pub fn Book.add(edit self, slot: Slot) {
  claim books_differ_only_in(old self, self, [slot.id], none)
  claim has_landed(@slots, [slot], slot.chapter_id, none)
  claim every other in old @slots { other.id != slot.id }

  @slots = with_placed(@chapters, @slots, [slot], slot.chapter_id, none)
  proof filters_apart(old @slots, [slot], @slots, it => not [slot.id].has(it.id))
}

// The item keeps its place, unless it has another chapter. Then it goes last there.
pub fn Book.replace(edit self, edited: Slot) {
  claim books_differ_only_in(old self, self, [edited.id], none)
  claim @slots.size == old @slots.size
  claim if succeeds { is_replaced(old @slots, @slots, edited) }

  if @slot(edited.id).chapter_id == edited.chapter_id {
    @slots = @slots.map(slot => if slot.id == edited.id { edited } else { slot })
    proof others_agree(old @slots, @slots, slot => not [edited.id].has(slot.id))
  } else {
    others = @slots.filter(slot => slot.id != edited.id)
    proof leaves_out_one(@slots, edited.id)
    @slots = with_placed(@chapters, others, [edited], edited.chapter_id, none)
    proof keeps_the_others(old @slots, slot => slot.id != edited.id, [edited], @slots, [edited.id])
  }
}

pub fn Book.remove(edit self, id: Str) {
  claim books_differ_only_in(old self, self, [id], none)
  claim every slot in @slots { slot.id != id }

  @slots.retain(slot => slot.id != id)
}

// Puts items last in a chapter or in none, or one of them just before another item there.
pub fn Book.move(edit self, ids: [Text], chapter_id: Text?, before: Text?) {
  proved require before is none or ids.size == 1
  claim books_differ_only_in(old self, self, ids, none)
  claim if succeeds { have_moved(old @slots, @slots, ids, chapter_id, before) }
  claim if succeeds { chapter.is_rearranged(old @slots, @slots, ids, chapter_id) }

  @check_has_each(ids)
  if chapter_id is some(id) { _ = @position_of_chapter(id) }
  if before is some(next) {
    if @slot(next).chapter_id != chapter_id {
      fail calls.invalid("The item that you dropped this before is now in another chapter.")
    }

    proof @has_one_slot_with_each_id()
    if ids.has(next) { return }
  }

  others = @slots.filter(slot => not ids.has(slot.id))
  moved = @slots.filter(slot => ids.has(slot.id)).map(slot => Slot { ..slot, chapter_id })
  @slots = with_placed(@chapters, others, moved, chapter_id, before)
  proof keeps_the_others(old @slots, slot => not ids.has(slot.id), moved, @slots, ids)
  proof moves_only_those(old @slots, moved, @slots, ids, chapter_id)
}

fn Book.check_has_each(self, ids: [Text]) {
  claim if succeeds {
    every id in ids {
      any slot in @slots { slot.id == id }
    }
  }

  if not are_distinct(ids) { fail calls.invalid("An item is ticked twice.") }
  for id in ids { _ = @position_of(id) }
}

// Puts items among others, just before one of those, or else last in a chapter or of those in none.
fn with_placed(
  chapters: [Chapter],
  others: [Slot],
  placed: [Slot],
  chapter_id: Text?,
  before: Text?,
) -> List<Slot> {
  proved require before is none or any slot in others { slot.id == before }
  claim has_landed(result, placed, chapter_id, before) and is_permutation(result, others + placed)
  claim is_inserted(others, placed, result)

  at = others.find_where(slot => slot.id == before) else end_of(chapters, others, chapter_id)
  slots = others[..at] + placed + others[at..]
  prove is_at(slots, at, placed, chapter_id, before)
  slots
}

fn end_of(chapters: [Chapter], slots: [Slot], chapter_id: Text?) -> Size {
  claim result <= slots.size and every i in result..slots.size { slots[i].chapter_id != chapter_id }

  own = rank(chapters, chapter_id)
  (slots.find_last_where(slot => rank(chapters, slot.chapter_id) <= own) else return 0) + 1
}

// ## Chapters

pub fn Book.chapter(self, id: Str) -> Chapter { @chapters[@position_of_chapter(id)] }

fn Book.position_of_chapter(self, id: Str) -> Size {
  @chapters.find_where(chapter => chapter.id == id)
    else fail calls.not_found("That chapter has been deleted.")
}

pub fn Book.add_chapter(edit self, added: Chapter) {
  claim books_differ_only_in(old self, self, [], added.id)
  claim identical(@chapters, old @chapters + [added])

  @chapters.push(added)
}

pub fn Book.replace_chapter(edit self, renamed: Chapter) {
  claim books_differ_only_in(old self, self, [], renamed.id)

  @chapters = @chapters.map(other => if other.id == renamed.id { renamed } else { other })
  proof others_agree(old @chapters, @chapters, other => other.id != renamed.id)
}

pub fn Book.remove_chapter(edit self, id: Str) {
  claim books_differ_only_in(old self, self, [], id)

  if @slots.any(slot => slot.chapter_id == id) {
    fail calls.invalid("Only an empty chapter can be deleted. Move its items out first.")
  }

  @chapters.retain(other => other.id != id)
}

// Puts a chapter just before another, or else last. It takes its items along.
pub fn Book.move_chapter(edit self, id: Str, before: Text?) {
  claim books_differ_only_in(old self, self, ids_under(old @slots, id), id)
  claim is_permutation(@slots, old @slots) and is_permutation(@chapters, old @chapters)
  claim identical(slots_under(@slots, id), slots_under(old @slots, id))

  from = @position_of_chapter(id)
  to = if before is some(next) { @position_of_chapter(next) } else { @chapters.size }
  var chapters = copy @chapters
  moved = chapters.remove(from)
  at = if from < to { to - 1 } else { to }
  proof skips(@chapters, from, id)
  chapters.insert(at, moved)
  proof skips(chapters, at, id)

  proof @has_one_slot_with_each_id()
  own = @slots.filter(slot => slot.chapter_id == id)
  others = @slots.filter(slot => slot.chapter_id != id)
  self = Book { ..self, chapters, slots: with_placed(chapters, others, own, id, none) }
  proof keeps_the_others(
    old @slots,
    slot => slot.chapter_id != id,
    own,
    @slots,
    ids_under(old @slots, id),
  )
  proof filters_apart(others, own, @slots, slot => slot.chapter_id == id)
}
