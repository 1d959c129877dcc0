// Finds the surprises that won't reach someone on their day, if the book stays as it is. One with
// no day is judged as if the keeper ended it today.
import time
import ./sharing { Reader, Sharing, Slot }

// The surprise isn't for them, or it leads to the item with this id, which they can't have by then.
pub type Obstacle = not_chosen | item(Text)

// For each relative, the ids of the waiting surprises that won't reach them, and why.
// A full book has 30,000 such pairs, so this follows each surprise's references only once.
pub fn obstacles(
  slots: [Slot],
  relative_ids: [Text],
  today: time.Date,
) -> List<Map<Text, Obstacle>> {
  references = Map.of(slots, slot => (slot.id, slot.sharing.refers_to))
  reached = slots.map(slot => if is_unopened(slot, today) {
    reach(references, slot.id)
  } else {
    Set<Text>()
  })

  relative_ids.map(id => obstacles_for(slots, reached, Reader { id, today }))
}

fn is_unopened(slot: Slot, today: time.Date) -> Bool {
  slot.sharing.surprise is some(surprise) and (surprise.until is not some(day) or today < day)
}

// This item's id, and those of all that it leads to.
fn reach(references: Map<Text, List<Text>>, start: Text) -> Set<Text> {
  var ids = Set.of([start]), to_follow: List<Text> = [start]
  while to_follow.pop() is some(id) {
    targets = references.get(id) else continue
    for target in targets {
      if ids.add(target) { to_follow.push(target) }
    }
  }

  ids
}

// `reached` has what each unopened surprise leads to, at its position.
fn obstacles_for(slots: [Slot], reached: [Set<Text>], reader: Reader) -> Map<Text, Obstacle> {
  openings = slots.map(slot => opening(slot.sharing, reader.id))
  var found = Map<Text, Obstacle>()
  for at, slot in slots {
    if obstacle(slots, openings, slot, reached[at], reader) is some(it) { found[slot.id] = it }
  }

  found
}

fn obstacle(
  slots: [Slot],
  openings: [Opening],
  slot: Slot,
  reached: Set<Text>,
  reader: Reader,
) -> Obstacle? {
  surprise = try slot.sharing.surprise
  if not surprise.is_kept_from(reader) { return none }
  if not slot.sharing.audience.includes(reader.id) { return :not_chosen }
  day = surprise.until else reader.today
  for at, other in slots {
    if not openings[at].has_come(day) and reached.has(other.id) and other.id != slot.id {
      return :item(other.id)
    }
  }

  none
}

// When an item itself is first meant for one relative. That's far quicker to test than its lists.
type Opening = always | on(time.Date) | not_planned

fn opening(sharing: Sharing, relative_id: Text) -> Opening {
  if not sharing.audience.includes(relative_id) { return :not_planned }
  surprise = sharing.surprise else return :always
  if not surprise.kept_from.has(relative_id) { return :always }
  :on(surprise.until else return :not_planned)
}

fn Opening.has_come(self, today: time.Date) -> Bool {
  match self {
    :always => true
    :on(day) => day <= today
    :not_planned => false
  }
}
