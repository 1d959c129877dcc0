// What a warning about a surprise means, and why `obstacles` gives the right ones. None of this
// runs.
part of surprises

// Every saved book is like this.
pub spec fn is_book(slots: [Slot]) -> Bool {
  slots.all_distinct(slot => slot.id) and sharing.is_closed(slots)
}

// There's an obstacle exactly when the surprise is waiting and won't arrive, and it's the real one.
pub spec fn is_verdict(slots: [Slot], slot: Slot, reader: Reader, obstacle: Obstacle?) -> Bool {
  surprise = slot.sharing.surprise else return obstacle is none
  if not surprise.is_kept_from(reader) { return obstacle is none }

  then = Reader { id: reader.id, today: surprise.until else reader.today }
  arrives = sharing.is_visible(on_its_day(slots, slot), then, slot.id)
  is_chosen = slot.sharing.audience.includes(reader.id)
  match obstacle {
    none => arrives
    some(:not_chosen) => not arrives and not is_chosen
    some(:item(id)) => not arrives and is_chosen and is_first_in_the_way(slots, slot, then, id)
  }
}

// The book stays as it is, but that the keeper ends this surprise if it has no day.
spec fn on_its_day(slots: [Slot], slot: Slot) -> [Slot] {
  if slot.sharing.surprise?.until is not none { return slots }
  ended = Slot { ..slot, sharing: Sharing { ..slot.sharing, surprise: none } }
  slots.map(other => if other.id == slot.id { ended } else { other })
}

spec fn is_first_in_the_way(slots: [Slot], slot: Slot, reader: Reader, id: Text) -> Bool {
  any at, other in slots {
    other.id == id
      and is_in_the_way(slots, slot, other, reader)
      and every i in 0..at { not is_in_the_way(slots, slot, slots[i], reader) }
  }
}

spec fn is_in_the_way(slots: [Slot], slot: Slot, other: Slot, reader: Reader) -> Bool {
  other.id != slot.id and leads_to(slots, slot.id, other.id) and not other.sharing.allows(reader)
}

// There's a chain of references, so any group of items that has the first, and all that its items
// refer to, has the second.
spec fn leads_to(slots: [Slot], first: Text, second: Text) -> Bool {
  every ids: Set<Text> {
    if ids.has(first) and has_its_targets(slots, ids) { ids.has(second) }
  }
}

spec fn has_its_targets(slots: [Slot], ids: Set<Text>) -> Bool {
  every slot in slots {
    if ids.has(slot.id) {
      every target in slot.sharing.refers_to { ids.has(target) }
    }
  }
}

// ## The steps

// `ids` has the item and just what it leads to.
spec fn is_reach(slots: [Slot], start: Text, ids: Set<Text>) -> Bool {
  ids.has(start) and has_its_targets(slots, ids) and are_led_to(slots, start, ids)
}

spec fn are_led_to(slots: [Slot], start: Text, ids: Set<Text>) -> Bool {
  every id in ids {
    leads_to(slots, start, id) and any slot in slots { slot.id == id }
  }
}

spec fn has_each_reach(slots: [Slot], today: time.Date, reached: [Set<Text>]) -> Bool {
  reached.size == slots.size and every at, slot in slots {
    if is_book(slots) and is_unopened(slot, today) { is_reach(slots, slot.id, reached[at]) }
  }
}

// `ids` has what its items refer to, apart from those that are still to be followed.
spec fn is_followed(references: Map<Text, List<Text>>, ids: Set<Text>, to_follow: [Text]) -> Bool {
  every id in ids {
    if not to_follow.has(id) and references.get(id) is some(targets) {
      every target in targets { ids.has(target) }
    }
  }
}

spec fn has_no_extras(references: Map<Text, List<Text>>, start: Text, ids: Set<Text>) -> Bool {
  (every id in ids {
    id == start or any _, targets in references { targets.has(id) }
  })
    and every other: Set<Text> {
      if other.has(start) and is_followed(references, other, []) {
        every id in ids { other.has(id) }
      }
    }
}

// What was found by looking up references is what the item leads to in the book.
proof fn follows_the_book(
  slots: [Slot],
  references: Map<Text, List<Text>>,
  start: Slot,
  ids: Set<Text>,
) {
  require is_book(slots), slots.has(start)
  require every slot in slots {
    identical(references.get(slot.id), some(slot.sharing.refers_to))
  }

  require every id, _ in references {
    any slot in slots { slot.id == id }
  }

  require ids.has(start.id),
    is_followed(references, ids, []),
    has_no_extras(references, start.id, ids)
  claim is_reach(slots, start.id, ids)

  prove every other: Set<Text> {
    has_its_targets(slots, other) == is_followed(references, other, [])
  }
}

// A surprise arrives exactly when it's for them, and nothing is in its way.
proof fn arrives_if_clear(slots: [Slot], slot: Slot, then: Reader, reached: Set<Text>) {
  require is_book(slots), slots.has(slot), is_reach(slots, slot.id, reached)
  require slot.sharing.surprise?.until is not some(day) or day == then.today
  claim every other in slots { reached.has(other.id) == leads_to(slots, slot.id, other.id) }
  claim sharing.is_visible(on_its_day(slots, slot), then, slot.id)
    == (slot.sharing.audience.includes(then.id)
      and every other in slots { not is_in_the_way(slots, slot, other, then) })

  spec book = on_its_day(slots, slot)
  prove book.size == slots.size
  prove every i, other in slots {
    book[i].id == other.id
      and identical(book[i].sharing.refers_to, other.sharing.refers_to)
      and book[i].sharing.allows(then)
        == if other.id == slot.id {
          slot.sharing.audience.includes(then.id)
        } else {
          other.sharing.allows(then)
        }
  }

  prove every ids: Set<Text> {
    if sharing.is_safe(book, then, ids) { has_its_targets(slots, ids) }
  }

  prove if every other in book { not reached.has(other.id) or other.sharing.allows(then) } {
    sharing.is_safe(book, then, reached)
  }
}
