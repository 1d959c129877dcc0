// Who may read an item, and so which items are in a reader's edition. The server decides with this,
// and the keeper's editor uses it to show what a change would do. Relatives and items go by id.
part sharing_proofs

import time

pub type Audience = family | chosen(List<Text>) | keeper_only

// With no date, a surprise lasts until the keeper ends it.
pub data Surprise { kept_from: List<Text>, until: time.Date? }

pub data Sharing { audience: Audience, surprise: Surprise?, refers_to: List<Text> }

// An item's place in a book. It has none of the item's words. `written_on` is the latest day on
// which those were written, or none if that was before such days were kept.
pub data Slot {
  key id: Text,
  sharing: Sharing,
  chapter_id: Text? = none,
  written_on: time.Date? = none,
}

// One relative, reading on one day.
pub data Reader { id: Text, today: time.Date }

pub fn Audience.includes(self, relative_id: Str) -> Bool {
  match self {
    :family => true
    :chosen(ids) => ids.has(relative_id)
    :keeper_only => false
  }
}

pub fn Surprise.is_kept_from(self, reader: Reader) -> Bool {
  @kept_from.has(reader.id) and (@until is not some(day) or reader.today < day)
}

pub fn Sharing.named_relatives(self) -> List<Text> {
  var ids = List<Text>()
  if @audience is :chosen(chosen) { ids.extend(chosen) }
  if @surprise is some(surprise) { ids.extend(surprise.kept_from) }
  ids
}

// Whether the item itself is meant for this reader. What it refers to may still hide it.
pub fn Sharing.allows(self, reader: Reader) -> Bool {
  spec is_in_audience =
    @audience is :family or (@audience is :chosen(ids) and any id in ids { id == reader.id })
  spec is_too_soon = @surprise is some(surprise)
    and (any id in surprise.kept_from { id == reader.id })
    and not (surprise.until is some(day) and day <= reader.today)
  claim result == (is_in_audience and not is_too_soon)

  if @surprise is some(surprise) and surprise.is_kept_from(reader) { return false }
  @audience.includes(reader.id)
}

// These items could be shown together: each is in the book, is meant for the reader, and refers
// only to others among them.
pub spec fn is_safe(slots: [Slot], reader: Reader, ids: Set<Text>) -> Bool {
  (every id in ids {
    any slot in slots { slot.id == id }
  })
    and every slot in slots {
      if ids.has(slot.id) {
        slot.sharing.allows(reader) and every target in slot.sharing.refers_to { ids.has(target) }
      }
    }
}

// Nothing that could be shown is missing from `ids`.
pub spec fn has_all_safe(slots: [Slot], reader: Reader, ids: Set<Text>) -> Bool {
  every other: Set<Text> {
    if is_safe(slots, reader, other) {
      every id in other { ids.has(id) }
    }
  }
}

// The brief's rule, with no algorithm: an item is visible if it could be shown along with some
// others.
pub spec fn is_visible(slots: [Slot], reader: Reader, id: Text) -> Bool {
  any ids: Set<Text> { ids.has(id) and is_safe(slots, reader, ids) }
}

pub spec fn visible_slots(slots: [Slot], reader: Reader) -> [Slot] {
  slots.filter(slot => is_visible(slots, reader, slot.id))
}

// Each of these items refers only to others among them.
pub spec fn is_closed(slots: [Slot]) -> Bool {
  every slot in slots {
    every target in slot.sharing.refers_to {
      any other in slots { other.id == target }
    }
  }
}

// Starts from every item. It takes away each that can't be shown, and then those that refer to it.
// A reader can time this, so it follows each reference just once, however the chains run.
pub fn visible_ids(slots: [Slot], reader: Reader) -> Set<Text> {
  claim is_safe(slots, reader, result) and has_all_safe(slots, reader, result)

  var ids = Set.of(slots.map(slot => slot.id)), to_hide = List<Size>()
  for done, slot in slots {
    invariant is_to_do(to_hide, slots, done, reader, ids)

    if not can_show(slot, reader, ids) { to_hide.push(done) }
  }

  referrers = referrers_by_target(slots)
  while to_hide.pop() is some(at) {
    invariant every id in ids {
      any slot in slots { slot.id == id }
    }

    invariant has_all_safe(slots, reader, ids)
    invariant is_to_do(to_hide, slots, slots.size, reader, ids)

    id = slots[at].id
    proof is_in_no_safe_set(slots, reader, ids, slots[at])
    if ids.swap_remove(id) and referrers.get(id) is some(positions) { to_hide.extend(positions) }
  }

  ids
}

// For each id, the positions of the items that refer to it.
fn referrers_by_target(slots: [Slot]) -> Map<Str, List<Size>> {
  claim lists_only_referrers(result, slots)
  claim every at, slot in slots { is_listed(result, at, slot.sharing.refers_to) }

  var referrers = Map<Str, List<Size>>()
  for at, slot in slots {
    invariant lists_only_referrers(referrers, slots)
    invariant every i in 0..at { is_listed(referrers, i, slots[i].sharing.refers_to) }

    for done, target in slot.sharing.refers_to {
      invariant lists_only_referrers(referrers, slots)
      invariant every i in 0..at { is_listed(referrers, i, slots[i].sharing.refers_to) }
      invariant is_listed(referrers, at, slot.sharing.refers_to[..done])

      referrers.get_or_insert(target, []).push(at)
    }
  }

  referrers
}

fn can_show(slot: Slot, reader: Reader, shown: Set<Text>) -> Bool {
  slot.sharing.allows(reader) and slot.sharing.refers_to.all(target => shown.has(target))
}

// The reader's items, in the keeper's order.
pub fn visible(slots: [Slot], reader: Reader) -> List<Slot> {
  claim identical(result, visible_slots(slots, reader))
  claim is_closed(result)

  ids = visible_ids(slots, reader)
  proof filter_same(slots, slot => ids.has(slot.id), slot => is_visible(slots, reader, slot.id))
  proof safe_items_are_closed(slots, reader, ids)
  slots.filter(slot => ids.has(slot.id))
}
