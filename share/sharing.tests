const may_day = time.Date { year: 2027, month: 5, day: 1 }

fn slot(id: Str, refers_to: List<Text> = [], audience: Audience = :family) -> Slot {
  Slot { id, sharing: Sharing { audience, surprise: none, refers_to } }
}

fn seen_by(relative_id: Str, slots: [Slot], today: time.Date = may_day) -> Text {
  visible(slots, Reader { id: relative_id, today }).map(it => it.id).join(" ")
}

test "a reader has the items that are meant for them, in order" {
  slots = [
    slot("c"),
    slot("toms", audience: :chosen(["tom"])),
    slot("diary", audience: :keeper_only),
    slot("nobodys", audience: :chosen([])),
    slot("a"),
  ]

  expect seen_by("tom", slots) == "c toms a"
  expect seen_by("maya", slots) == "c a"
  expect seen_by("tom", []) == ""
}

test "a surprise opens on its day, or never if it has none" {
  var (dated, undated) = (slot("dated"), slot("undated"))
  dated.sharing.surprise = Surprise { kept_from: ["tom"], until: may_day }
  undated.sharing.surprise = Surprise { kept_from: ["tom"], until: none }
  slots = [dated, undated]
  expect seen_by("tom", slots, time.Date { year: 2027, month: 4, day: 30 }) == ""
  expect seen_by("tom", slots, each(may_day, time.Date { year: 9999, month: 1, day: 1 })) == "dated"
  expect seen_by("maya", slots, time.Date { year: 2027, month: 4, day: 30 }) == "dated undated"
}

test "a chain of 500 is hidden by its last item, in either direction" {
  var slots = List.filled_by(499, i => slot("{i}", ["{i + 1}"]))
  slots.push(slot("499", audience: :chosen(["tom"])))
  if each(false, true) { slots.reverse() }
  expect seen_by("maya", slots) == ""
  expect seen_by("tom", slots).words().list().size == 500
}

test "a circle is shown only if all of it may be" {
  slots = [slot("a", ["b"]), slot("b", ["c"]), slot("c", ["a"], :chosen(["tom"])), slot("d", ["d"])]
  expect seen_by("tom", slots) == "a b c d"
  expect seen_by("maya", slots) == "d"
}

test "an item that refers to a missing one is hidden" {
  expect seen_by("tom", [slot("a", ["gone"]), slot("b")]) == "b"
}

test "a book with a hidden chain of 50,000 isn't gone over once for each link" {
  var slots = List.filled_by(50_000, i => slot("{i}", ["{i + 1}"]))
  if each(false, true) { slots.reverse() }
  expect seen_by("tom", slots + [slot("apart")]) == "apart"
}
