// A scrapbook as it's saved, and what's always true of one. Mutations check these things first, so
// that they can explain a refusal. A Book that broke one couldn't be made at all.
import calls
import email { Email }
import time
import tzdata
import ../share/chapter { Chapter }
import ../share/cover { Cover }
import ../share/sharing { Slot }

pub const most_relatives = 60
pub const most_items = 500
pub const most_chapters = 40

pub type PersonName = Text
  where not it.is_blank() and it.char_count() <= 60, "Enter a name of up to 60 characters."

// Whoever has confirmed this address reads as this relative. With none, nobody does.
pub data Relative { key id: Text, name: PersonName, email: Email? }

// `zone` is the name of the time zone in which the book's days begin. `slots` are in the
// keeper's order.
pub data Book {
  cover: Cover,
  zone: Text,
  relatives: List<Relative> = [],
  slots: List<Slot> = [],
  chapters: List<Chapter> = [],
}
  where are_distinct(relatives.map(relative => relative.id))
    and are_distinct(relatives.filter_map(relative => relative.address()))
    and are_distinct(slots.map(slot => slot.id))
    and has_no_loose_ends(relatives, slots)
    and are_distinct(chapters.map(chapter => chapter.id))

pub fn are_distinct(texts: [Text]) -> Bool {
  claim result == texts.all_distinct(text => text)

  Set.of(texts).size == texts.size
}

// Every relative and item that an item names is in the book.
fn has_no_loose_ends(relatives: [Relative], slots: [Slot]) -> Bool {
  claim if result { sharing.is_closed(slots) }

  relative_ids = Set.of(relatives.map(relative => relative.id))
  item_ids = Set.of(slots.map(slot => slot.id))
  slots.all(slot => {
    slot.sharing.named_relatives().all(id => relative_ids.has(id))
      and slot.sharing.refers_to.all(id => item_ids.has(id))
  })
}

pub fn Book.today(self, now: Moment) -> time.Date { day_in(@zone, now) }

pub fn day_in(zone: Str, now: Moment) -> time.Date {
  tzdata.load(zone)?.to_local(now).date else panic("a zone is checked before it's saved")
}

pub fn Relative.address(self) -> Text? { @email.map(email => "{email}") }

pub fn Book.has_relative(self, id: Str) -> Bool { @relatives.any(relative => relative.id == id) }

pub fn Book.relative(self, id: Str) -> Relative {
  @relatives.first_where(relative => relative.id == id)
    else fail calls.not_found("That relative has been removed from your book.")
}

pub fn Book.relative_at(self, address: Str) -> Relative? {
  claim if result is some(found) {
    @relatives.has(found) and found.email is some(email) and "{email}" == address
  } else {
    every relative in @relatives { relative.email is not some(email) or "{email}" != address }
  }

  @relatives.first_where(relative => relative.address() == address)
}

pub fn Book.slot(self, id: Str) -> Slot { @slots[@position_of(id)] }

fn Book.position_of(self, id: Str) -> Size {
  @slots.find_where(slot => slot.id == id) else fail calls.not_found("That item has been deleted.")
}

pub fn Book.add(edit self, take slot: Slot) {
  claim only_item_changed(old self, self, slot.id)
  claim identical(@slots, old @slots + [slot]) and every other in old @slots { other.id != slot.id }

  @slots.push(slot)
}

// The item keeps its place.
pub fn Book.replace(edit self, edited: Slot) {
  claim only_item_changed(old self, self, edited.id)
  claim @slots.size == old @slots.size
  claim every i, was in old @slots {
    identical(@slots[i], if was.id == edited.id { edited } else { was })
  }

  @slots = @slots.map(slot => if slot.id == edited.id { edited } else { slot })
  proof others_agree(old @slots, @slots, edited.id)
}

pub fn Book.remove(edit self, id: Str) {
  claim only_item_changed(old self, self, id)
  claim every slot in @slots { slot.id != id }

  @slots.retain(slot => slot.id != id)
}

// Puts an item just before another, or else last.
pub fn Book.move(edit self, id: Str, before: Text?) {
  claim is_permutation(@slots, old @slots)
  claim only_item_changed(old self, self, id)
  claim if succeeds { has_landed(old @slots, @slots, id, before) }

  from = @position_of(id)
  to = if before is some(next) { @position_of(next) } else { @slots.size }
  var slots = copy @slots
  moved = slots.remove(from)
  at = if from < to { to - 1 } else { to }
  proof skips(@slots, from, id)
  slots.insert(at, moved)
  proof skips(slots, at, id)
  @slots = slots
}

// ## Chapters

pub fn Book.chapter(self, id: Str) -> Chapter { @chapters[@position_of_chapter(id)] }

fn Book.position_of_chapter(self, id: Str) -> Size {
  @chapters.find_where(chapter => chapter.id == id)
    else fail calls.not_found("That chapter has been deleted.")
}

pub fn Book.add_chapter(edit self, take added: Chapter) { @chapters.push(added) }

pub fn Book.replace_chapter(edit self, renamed: Chapter) {
  @chapters = @chapters.map(other => if other.id == renamed.id { renamed } else { other })
}

pub fn Book.remove_chapter(edit self, id: Str) { @chapters.retain(other => other.id != id) }

// Puts a chapter just before another, or else last.
pub fn Book.move_chapter(edit self, id: Str, before: Text?) {
  from = @position_of_chapter(id)
  to = if before is some(next) { @position_of_chapter(next) } else { @chapters.size }
  var chapters = copy @chapters
  moved = chapters.remove(from)
  chapters.insert(if from < to { to - 1 } else { to }, moved)
  @chapters = chapters
}

// ## What the claims mean

// An item that's dropped on itself stays where it was.
pub spec fn has_landed(was: [Slot], now: [Slot], id: Text, before: Text?) -> Bool {
  match before {
    none => now.size > 0 and now[now.size - 1].id == id
    some(next) if next == id => identical(now, was)
    some(next) => any at in 1..now.size { now[at - 1].id == id and now[at].id == next }
  }
}

// Either book may lack the item, or have it anywhere and with any readers. The rest is the same.
pub spec fn only_item_changed(was: Book, now: Book, id: Text) -> Bool {
  identical((now.cover, now.zone, now.relatives), (was.cover, was.zone, was.relatives))
    and sharing.differ_only_in(was.slots, now.slots, id)
}

pub proof fn Book.has_one_relative_with_id(self, relative: Relative) {
  require @relatives.has(relative)
  claim every other in @relatives { other.id != relative.id or identical(other, relative) }

  prove @relatives.map(it => it.id).all_distinct(id => id)
  prove @relatives.all_distinct(it => it.id)
}

// Changing an item in its place makes no difference to the list of the others.
proof fn others_agree(was: [Slot], now: [Slot], id: Text) {
  require was.size == now.size
  require every i in 0..was.size {
    identical(was[i], now[i]) or (was[i].id == id and now[i].id == id)
  }

  claim sharing.differ_only_in(was, now, id)

  if was.size > 0 { others_agree(was[..was.size - 1], now[..now.size - 1], id) }
}

// Taking an item out makes no difference to the list of the others.
proof fn skips(slots: [Slot], at: Int, id: Str) {
  require 0 <= at < slots.size, slots[at].id == id
  claim identical(
    slots.filter(slot => slot.id != id),
    (slots[..at] + slots[at + 1..]).filter(slot => slot.id != id),
  )
}
