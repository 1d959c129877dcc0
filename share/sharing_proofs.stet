// The brief's rules about hidden items, proved for every book. None of this runs.
part of sharing

// If each item of a chain refers to the next, and the last isn't meant for the reader, then they
// see none of them.
pub proof fn chains_are_hidden(slots: [Slot], reader: Reader, shown: Set<Text>, chain: [Slot]) {
  require is_safe(slots, reader, shown)
  require every link in chain { slots.has(link) }
  require every i in 1..chain.size { chain[i - 1].sharing.refers_to.has(chain[i].id) }
  require chain.last() is some(last) and not last.sharing.allows(reader)
  claim every link in chain { not shown.has(link.id) }

  if chain.size > 1 { chains_are_hidden(slots, reader, shown, chain[1..]) }
}

// The books are the same but for one item, which either may lack, or have anywhere and in any form.
pub spec fn differ_only_in(before: [Slot], after: [Slot], id: Text) -> Bool {
  identical(before.filter(slot => slot.id != id), after.filter(slot => slot.id != id))
}

// Adding, editing, moving or deleting a hidden item leaves a reader with the same items.
pub proof fn hidden_item_changes_nothing(before: [Slot], after: [Slot], id: Text, reader: Reader) {
  require differ_only_in(before, after, id)
  require not is_visible(before, reader, id), not is_visible(after, reader, id)
  claim identical(visible_slots(before, reader), visible_slots(after, reader))

  prove every ids: Set<Text> { is_safe(before, reader, ids) == is_safe(after, reader, ids) } by {
    if is_safe(before, reader, ids) { stays_safe(before, after, id, reader, ids) }
    if is_safe(after, reader, ids) { stays_safe(after, before, id, reader, ids) }
  }

  skips_hidden(before, id, before, reader)
  skips_hidden(after, id, after, reader)
  filter_same(
    before.filter(slot => slot.id != id),
    slot => is_visible(before, reader, slot.id),
    slot => is_visible(after, reader, slot.id),
  )
}

// What could be shown without the changed item can still be shown.
proof fn stays_safe(before: [Slot], after: [Slot], id: Text, reader: Reader, shown: Set<Text>) {
  require differ_only_in(before, after, id), is_safe(before, reader, shown), not shown.has(id)
  claim is_safe(after, reader, shown)
}

// Leaving out the hidden item first makes no difference to the reader's list.
proof fn skips_hidden(first: [Slot], id: Text, slots: [Slot], reader: Reader) {
  require not is_visible(slots, reader, id)
  claim identical(
    first.filter(slot => slot.id != id).filter(slot => is_visible(slots, reader, slot.id)),
    first.filter(slot => is_visible(slots, reader, slot.id)),
  )

  if first.size > 0 { skips_hidden(first[..first.size - 1], id, slots, reader) }
}

// What a shown item refers to is shown too.
proof fn safe_items_are_closed(slots: [Slot], reader: Reader, ids: Set<Text>) {
  require is_safe(slots, reader, ids)
  claim is_closed(slots.filter(slot => ids.has(slot.id)))

  spec shown = slots.filter(slot => ids.has(slot.id))
  filter_is(slots, slot => ids.has(slot.id))
  prove every id in ids {
    any slot in shown { slot.id == id }
  } by {
    if slots.first_where(slot => slot.id == id) is some(found) { prove shown.has(found) }
  }
}

// ## What the loops in `visible_ids` keep true

// `to_hide` has only the positions of items that can't be shown. Of the first `count` items, it has
// all such that are still among `ids`.
spec fn is_to_do(
  to_hide: [Size],
  slots: [Slot],
  count: Int,
  reader: Reader,
  ids: Set<Text>,
) -> Bool {
  (every at in to_hide { at < slots.size and not can_show(slots[at], reader, ids) })
    and every at, slot in slots {
      if at < count and ids.has(slot.id) and not can_show(slot, reader, ids) { to_hide.has(at) }
    }
}

spec fn lists_only_referrers(referrers: Map<Str, List<Size>>, slots: [Slot]) -> Bool {
  every target, positions in referrers {
    every at in positions { at < slots.size and slots[at].sharing.refers_to.has(target) }
  }
}

spec fn is_listed(referrers: Map<Str, List<Size>>, at: Int, targets: [Text]) -> Bool {
  every target in targets {
    referrers.get(target) is some(positions) and positions.has(at)
  }
}

proof fn is_in_no_safe_set(slots: [Slot], reader: Reader, ids: Set<Text>, slot: Slot) {
  require has_all_safe(slots, reader, ids), slots.has(slot), not can_show(slot, reader, ids)
  claim every other: Set<Text> { not is_safe(slots, reader, other) or not other.has(slot.id) }
}
