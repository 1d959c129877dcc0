// A chapter, as its keeper has it. It has no readers of its own, so a relative sees it exactly when
// they see one of its items.
import ./sharing { Reader, Slot }

pub type Title = Text
  where not it.is_blank() and it.char_count() <= 80, "Enter a title of up to 80 characters."

pub data Chapter { key id: Text, title: Title }

pub spec fn is_seen(slots: [Slot], reader: Reader, id: Text) -> Bool {
  any slot in slots {
    slot.chapter_id == id and sharing.is_visible(slots, reader, slot.id)
  }
}

// The ids of the chapters that a relative sees, given those of the items that they see.
pub fn ids_seen(slots: [Slot], visible_ids: Set<Text>) -> Set<Text> {
  Set.of(slots.filter(slot => visible_ids.has(slot.id)).filter_map(slot => slot.chapter_id))
}

// Whether moving these items there would give that relative a chapter that they don't see now. The
// page asks the keeper by this, and the server checks by it that she was asked.
pub fn would_show(
  slots: [Slot],
  visible_ids: Set<Text>,
  moved_ids: [Text],
  chapter_id: Text,
) -> Bool {
  moved_ids.any(id => visible_ids.has(id)) and not ids_seen(slots, visible_ids).has(chapter_id)
}
