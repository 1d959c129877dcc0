// What the claims about a book mean, and the steps of their proofs. None of this runs.
part of book

// Either book may lack these items and this chapter, or have them anywhere and in any form. The
// rest is the same.
pub spec fn books_differ_only_in(
  before: Book,
  after: Book,
  item_ids: [Text],
  chapter_id: Text?,
) -> Bool {
  identical(
    (after.cover, after.zone, after.relatives),
    (before.cover, before.zone, before.relatives),
  )
    and sharing.slots_differ_only_in(before.slots, after.slots, item_ids)
    and identical(
      before.chapters.filter(other => other.id != chapter_id),
      after.chapters.filter(other => other.id != chapter_id),
    )
}

pub spec fn slots_under(slots: [Slot], chapter_id: Text) -> [Slot] {
  slots.filter(slot => slot.chapter_id == chapter_id)
}

pub spec fn ids_under(slots: [Slot], chapter_id: Text) -> [Text] {
  slots_under(slots, chapter_id).map(slot => slot.id)
}

// These items are side by side, just before the item `before`, or else last in the chapter.
pub spec fn has_landed(slots: [Slot], placed: [Slot], chapter_id: Text?, before: Text?) -> Bool {
  any at in 0..=slots.size { is_at(slots, at, placed, chapter_id, before) }
}

spec fn is_at(slots: [Slot], at: Int, placed: [Slot], chapter_id: Text?, before: Text?) -> Bool {
  end = at + placed.size
  0 <= at and end <= slots.size and identical(slots[at..end], placed) and match before {
    none => every i in end..slots.size { slots[i].chapter_id != chapter_id }
    some(next) => end < slots.size and slots[end].id == next
  }
}

// Every one of the items is in the chapter, and nothing else about any item has changed. They've
// landed in the order that they had, unless one was dropped on itself.
pub spec fn have_moved(
  old_slots: [Slot],
  new_slots: [Slot],
  ids: [Text],
  chapter_id: Text?,
  before: Text?,
) -> Bool {
  if before is some(next) and ids.has(next) { return identical(new_slots, old_slots) }
  moved = old_slots.filter(slot => ids.has(slot.id)).map(slot => Slot { ..slot, chapter_id })
  has_landed(new_slots, moved, chapter_id, before)
    and is_permutation(new_slots, old_slots.filter(slot => not ids.has(slot.id)) + moved)
    and every id in ids {
      any slot in old_slots { slot.id == id }
    }
}

// An edited item keeps its place, unless it has another chapter. Then it's last there.
pub spec fn is_replaced(old_slots: [Slot], new_slots: [Slot], edited: Slot) -> Bool {
  if (any slot in old_slots {
    slot.id == edited.id and slot.chapter_id == edited.chapter_id
  }) {
    new_slots.size == old_slots.size and every i, slot in old_slots {
      identical(new_slots[i], if slot.id == edited.id { edited } else { slot })
    }
  } else {
    has_landed(new_slots, [edited], edited.chapter_id, none)
  }
}

// The items in no chapter come first, and then each chapter's in turn.
pub spec fn is_in_order(chapters: [Chapter], slots: [Slot]) -> Bool {
  every j, later in slots {
    every i in 0..j { may_precede(chapters, slots[i].chapter_id, later.chapter_id) }
  }
}

spec fn may_precede(chapters: [Chapter], earlier: Text?, later: Text?) -> Bool {
  earlier is none or any j, second in chapters {
    second.id == later and any i in 0..=j { chapters[i].id == earlier }
  }
}

// ## The steps

pub proof fn Book.has_its_chapters_in_order(self) {
  claim is_in_order(@chapters, @slots)
  claim every slot in @slots {
    slot.chapter_id is none or any it in @chapters { it.id == slot.chapter_id }
  }
}

pub proof fn stay_in_order(chapters: [Chapter], slots: [Slot], keep: fn(Slot) -> Bool) {
  require is_in_order(chapters, slots)
  claim is_in_order(chapters, slots.filter(keep))

  if slots.size > 0 { stay_in_order(chapters, slots[..slots.size - 1], keep) }
}

pub proof fn Book.has_one_relative_with_id(self, relative: Relative) {
  require @relatives.has(relative)
  claim every other in @relatives { other.id != relative.id or identical(other, relative) }

  prove @relatives.map(it => it.id).all_distinct(id => id)
  prove @relatives.all_distinct(it => it.id)
}

proof fn Book.has_one_slot_with_each_id(self) {
  claim every a in @slots {
    every b in @slots { a.id != b.id or identical(a, b) }
  }

  prove @slots.map(it => it.id).all_distinct(id => id)
  prove @slots.all_distinct(it => it.id)
}

spec fn is_inserted(others: [Slot], placed: [Slot], slots: [Slot]) -> Bool {
  any at in 0..=others.size { identical(slots, others[..at] + placed + others[at..]) }
}

// A test that only the placed items pass, or only the others, gets those back in their order.
proof fn filters_apart(others: [Slot], placed: [Slot], slots: [Slot], keep: fn(Slot) -> Bool) {
  require is_inserted(others, placed, slots)
  claim if not placed.any(keep) { identical(slots.filter(keep), others.filter(keep)) }
  claim if placed.all(keep) and not others.any(keep) { identical(slots.filter(keep), placed) }

  prove every at in 0..=others.size {
    (placed.any(keep)
        or identical((others[..at] + placed + others[at..]).filter(keep), others.filter(keep)))
      and (others.any(keep)
        or identical((others[..at] + placed + others[at..]).filter(keep), placed.filter(keep)))
  } by {
    filter_join(others[..at] + placed, others[at..], keep)
    filter_join(others[..at], placed, keep)
    filter_join(others[..at], others[at..], keep)
    if not placed.any(keep) { filter_none(placed, keep) }
    if not others.any(keep) {
      filter_none(others[..at], keep)
      filter_none(others[at..], keep)
    }
  }

  if placed.all(keep) { filter_all(placed, keep) }
}

// Taking items out and putting them back makes no difference to the list of the others.
proof fn keeps_the_others(
  old_slots: [Slot],
  is_other: fn(Slot) -> Bool,
  placed: [Slot],
  new_slots: [Slot],
  ids: [Text],
) {
  require every slot in old_slots { is_other(slot) != ids.has(slot.id) }
  require every slot in placed { ids.has(slot.id) }
  require is_inserted(old_slots.filter(is_other), placed, new_slots)
  claim sharing.slots_differ_only_in(old_slots, new_slots, ids)

  filter_same(old_slots, is_other, slot => not ids.has(slot.id))
  filter_all(old_slots.filter(is_other), slot => not ids.has(slot.id))
  filters_apart(old_slots.filter(is_other), placed, new_slots, slot => not ids.has(slot.id))
}

proof fn moves_only_those(
  old_slots: [Slot],
  moved: [Slot],
  new_slots: [Slot],
  ids: [Text],
  chapter_id: Text?,
) {
  require identical(moved, old_slots
    .filter(slot => ids.has(slot.id))
    .map(slot => Slot { ..slot, chapter_id }))

  require is_permutation(new_slots, old_slots.filter(slot => not ids.has(slot.id)) + moved)

  claim chapter.is_rearranged(old_slots, new_slots, ids, chapter_id)

  prove every slot in new_slots {
    (old_slots.has(slot) and not ids.has(slot.id)) or moved.has(slot)
  }

  prove every slot in moved {
    any other in old_slots {
      ids.has(other.id) and identical(slot, Slot { ..other, chapter_id })
    }
  }
}

proof fn leaves_out_one(slots: [Slot], id: Text) {
  require slots.all_distinct(slot => slot.id)
  claim slots.filter(slot => slot.id != id).size
      + (if slots.any(slot => slot.id == id) { 1 } else { 0 })
    == slots.size

  if slots.size > 0 { leaves_out_one(slots[..slots.size - 1], id) }
}

// Changing something in its place makes no difference to the list of the others.
proof fn others_agree<T: Exact>(before: [T], after: [T], is_other: fn(T) -> Bool) {
  require before.size == after.size
  require every i in 0..before.size {
    identical(before[i], after[i]) or not (is_other(before[i]) or is_other(after[i]))
  }

  claim identical(before.filter(is_other), after.filter(is_other))

  if before.size > 0 {
    others_agree(before[..before.size - 1], after[..after.size - 1], is_other)
  }
}

// Taking a chapter out makes no difference to the list of the others.
proof fn skips(chapters: [Chapter], at: Int, id: Str) {
  require 0 <= at < chapters.size, chapters[at].id == id
  claim identical(
    chapters.filter(other => other.id != id),
    (chapters[..at] + chapters[at + 1..]).filter(other => other.id != id),
  )
}
