// The brief's rules about hidden items, proved for every book. None of this runs.
part of sharing

// If each item of a chain refers to the next, and the last isn't meant for the reader, then they
// see none of them.
pub proof fn chains_are_hidden(slots: [Slot], reader: Reader, shown: Set<Text>, chain: [Slot]) {
  require is_safe(slots, reader, shown)
  require every link in chain { slots.has(link) }
  require every i in 1..chain.size { chain[i - 1].sharing.refers_to.has(chain[i].id) }
  require chain.last() is some(last) and not last.sharing.allows(reader)
  claim every link in chain { not shown.has(link.id) }

  if chain.size > 1 { chains_are_hidden(slots, reader, shown, chain[1..]) }
}

// The books are the same but for these items, which either may lack, or have anywhere and in any
// form.
pub spec fn slots_differ_only_in(before: [Slot], after: [Slot], ids: [Text]) -> Bool {
  identical(before.filter(slot => not ids.has(slot.id)), after.filter(slot => not ids.has(slot.id)))
}

// Adding, editing, moving or deleting hidden items leaves a reader with the same items.
pub proof fn hidden_items_change_nothing(
  before: [Slot],
  after: [Slot],
  ids: [Text],
  reader: Reader,
) {
  require slots_differ_only_in(before, after, ids)
  require every id in ids {
    not is_visible(before, reader, id) and not is_visible(after, reader, id)
  }

  claim identical(visible_slots(before, reader), visible_slots(after, reader))

  prove every shown: Set<Text> {
    is_safe(before, reader, shown) == is_safe(after, reader, shown)
  } by {
    if is_safe(before, reader, shown) { stays_safe(before, after, ids, reader, shown) }
    if is_safe(after, reader, shown) { stays_safe(after, before, ids, reader, shown) }
  }

  filters_agree(
    before,
    after,
    slot => not ids.has(slot.id),
    slot => is_visible(before, reader, slot.id),
  )
  filter_same(
    after,
    slot => is_visible(before, reader, slot.id),
    slot => is_visible(after, reader, slot.id),
  )
}

// What could be shown without the changed items can still be shown.
proof fn stays_safe(before: [Slot], after: [Slot], ids: [Text], reader: Reader, shown: Set<Text>) {
  require slots_differ_only_in(before, after, ids), is_safe(before, reader, shown)
  require every id in ids { not shown.has(id) }
  claim is_safe(after, reader, shown)
}

// If two lists agree on what's unchanged, and only such things are shown, they show the same.
pub proof fn filters_agree<T: Exact>(
  before: [T],
  after: [T],
  is_unchanged: fn(T) -> Bool,
  is_shown: fn(T) -> Bool,
) {
  require identical(before.filter(is_unchanged), after.filter(is_unchanged))
  require every it in before + after { is_unchanged(it) or not is_shown(it) }
  claim identical(before.filter(is_shown), after.filter(is_shown))

  skips_hidden(before, is_unchanged, is_shown)
  skips_hidden(after, is_unchanged, is_shown)
}

// Leaving out what has changed first makes no difference to the reader's list.
proof fn skips_hidden<T: Exact>(all: [T], is_unchanged: fn(T) -> Bool, is_shown: fn(T) -> Bool) {
  require every it in all { is_unchanged(it) or not is_shown(it) }
  claim identical(all.filter(is_unchanged).filter(is_shown), all.filter(is_shown))

  if all.size > 0 { skips_hidden(all[..all.size - 1], is_unchanged, is_shown) }
}

// What a shown item refers to is shown too.
proof fn safe_items_are_closed(slots: [Slot], reader: Reader, ids: Set<Text>) {
  require is_safe(slots, reader, ids)
  claim is_closed(slots.filter(slot => ids.has(slot.id)))

  spec shown = slots.filter(slot => ids.has(slot.id))
  filter_is(slots, slot => ids.has(slot.id))
  prove every id in ids {
    any slot in shown { slot.id == id }
  } by {
    if slots.first_where(slot => slot.id == id) is some(found) { prove shown.has(found) }
  }
}

// ## What the loops in `visible_ids` keep true

// `to_hide` has only the positions of items that can't be shown. Of the first `count` items, it has
// all such that are still among `ids`.
spec fn is_to_do(
  to_hide: [Size],
  slots: [Slot],
  count: Int,
  reader: Reader,
  ids: Set<Text>,
) -> Bool {
  (every at in to_hide { at < slots.size and not can_show(slots[at], reader, ids) })
    and every at, slot in slots {
      if at < count and ids.has(slot.id) and not can_show(slot, reader, ids) { to_hide.has(at) }
    }
}

spec fn lists_only_referrers(referrers: Map<Str, List<Size>>, slots: [Slot]) -> Bool {
  every target, positions in referrers {
    every at in positions { at < slots.size and slots[at].sharing.refers_to.has(target) }
  }
}

spec fn is_listed(referrers: Map<Str, List<Size>>, at: Int, targets: [Text]) -> Bool {
  every target in targets {
    referrers.get(target) is some(positions) and positions.has(at)
  }
}

proof fn is_in_no_safe_set(slots: [Slot], reader: Reader, ids: Set<Text>, slot: Slot) {
  require has_all_safe(slots, reader, ids), slots.has(slot), not can_show(slot, reader, ids)
  claim every other: Set<Text> { not is_safe(slots, reader, other) or not other.has(slot.id) }
}
