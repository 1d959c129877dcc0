// Finds the surprises that won't reach someone on their day, if the book stays as it is. One with
// no day is judged as if the keeper ended it today.
part surprise_proofs

import time
import ./sharing { Reader, Sharing, Slot }

// The surprise isn't for them, or it leads to the item with this id, which they can't have by then.
pub type Obstacle = not_chosen | item(Text)

// For each relative, the ids of the waiting surprises that won't reach them, and why.
// A full book has 30,000 such pairs, so this follows each surprise's references only once.
pub fn obstacles(
  slots: [Slot],
  relative_ids: [Text],
  today: time.Date,
) -> List<Map<Text, Obstacle>> {
  claim result.size == relative_ids.size
  claim if is_book(slots) {
    every i, id in relative_ids {
      every slot in slots {
        is_verdict(slots, slot, Reader { id, today }, result[i].get(slot.id))
      }
    }
  }

  reached = reach_of_each(slots, today)
  relative_ids.map(id => obstacles_for(slots, reached, Reader { id, today }))
}

// What each unopened surprise leads to, at its position. The other items get an empty set.
fn reach_of_each(slots: [Slot], today: time.Date) -> List<Set<Text>> {
  claim has_each_reach(slots, today, result)

  references = Map.of(slots, slot => (slot.id, slot.sharing.refers_to))
  reached = slots.map(slot => if is_unopened(slot, today) {
    reach(references, slot.id)
  } else {
    Set<Text>()
  })

  prove every at, slot in slots {
    if is_book(slots) and is_unopened(slot, today) { is_reach(slots, slot.id, reached[at]) }
  } by {
    if is_book(slots) and is_unopened(slot, today) {
      follows_the_book(slots, references, slot, reached[at])
    }
  }

  reached
}

fn is_unopened(slot: Slot, today: time.Date) -> Bool {
  slot.sharing.surprise is some(surprise) and (surprise.until is not some(day) or today < day)
}

// This item's id, and those of all that it leads to.
fn reach(references: Map<Text, List<Text>>, start: Text) -> Set<Text> {
  claim result.has(start)
    and is_followed(references, result, [])
    and has_no_extras(references, start, result)

  var ids = Set.of([start]), to_follow: List<Text> = [start]
  while to_follow.pop() is some(id) {
    invariant ids.has(start) and has_no_extras(references, start, ids)
    invariant is_followed(references, ids, to_follow)
      and every other in to_follow { ids.has(other) }

    targets = references.get(id) else continue
    for done, target in targets {
      invariant ids.has(start) and ids.has(id) and has_no_extras(references, start, ids)
      invariant is_followed(references, ids, to_follow + [id])
        and every other in to_follow + targets[..done] { ids.has(other) }

      if ids.add(target) { to_follow.push(target) }
    }
  }

  ids
}

fn obstacles_for(slots: [Slot], reached: [Set<Text>], reader: Reader) -> Map<Text, Obstacle> {
  proved require has_each_reach(slots, reader.today, reached)
  claim if is_book(slots) {
    every slot in slots { is_verdict(slots, slot, reader, result.get(slot.id)) }
  }

  openings = slots.map(slot => opening(slot.sharing, reader.id))
  var found = Map<Text, Obstacle>()
  for at, slot in slots {
    invariant if is_book(slots) {
      every i, other in slots {
        if i < at {
          is_verdict(slots, other, reader, found.get(other.id))
        } else {
          not found.has(other.id)
        }
      }
    }

    if obstacle(slots, openings, slot, reached[at], reader) is some(it) { found[slot.id] = it }
  }

  found
}

fn obstacle(
  slots: [Slot],
  openings: [Opening],
  slot: Slot,
  reached: Set<Text>,
  reader: Reader,
) -> Obstacle? {
  proved require slots.has(slot)
    and identical(openings, slots.map(it => opening(it.sharing, reader.id)))
  proved require if is_book(slots) and is_unopened(slot, reader.today) {
    is_reach(slots, slot.id, reached)
  }

  claim if is_book(slots) { is_verdict(slots, slot, reader, result) }

  surprise = try slot.sharing.surprise
  if not surprise.is_kept_from(reader) { return none }
  day = surprise.until else reader.today
  spec then = Reader { id: reader.id, today: day }
  proof if is_book(slots) { arrives_if_clear(slots, slot, then, reached) }
  if not slot.sharing.audience.includes(reader.id) { return :not_chosen }
  for at, other in slots {
    invariant if is_book(slots) {
      every i in 0..at { not is_in_the_way(slots, slot, slots[i], then) }
    }

    if not openings[at].has_come(day) and reached.has(other.id) and other.id != slot.id {
      return :item(other.id)
    }
  }

  none
}

// When an item itself is first meant for one relative. That's far quicker to test than its lists.
type Opening = always | on(time.Date) | not_planned

fn opening(sharing: Sharing, relative_id: Text) -> Opening {
  claim every today: time.Date {
    result.has_come(today) == sharing.allows(Reader { id: relative_id, today })
  }

  if not sharing.audience.includes(relative_id) { return :not_planned }
  surprise = sharing.surprise else return :always
  if not surprise.kept_from.has(relative_id) { return :always }
  :on(surprise.until else return :not_planned)
}

fn Opening.has_come(self, today: time.Date) -> Bool {
  match self {
    :always => true
    :on(day) => day <= today
    :not_planned => false
  }
}
