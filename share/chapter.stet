// A chapter, as its keeper has it. It has no readers of its own, so a relative sees it exactly when
// they see one of its items.
import ./sharing { Reader, Slot }
import ./titles { Title }

pub data Chapter { key id: Text, title: Title }

// The ids of the chapters that a relative sees, given those of the items that they see.
pub fn ids_seen(slots: [Slot], visible_ids: Set<Text>) -> Set<Text> {
  claim every id: Text {
    result.has(id) == any slot in slots { slot.chapter_id == id and visible_ids.has(slot.id) }
  }

  Set.of(slots.filter(slot => visible_ids.has(slot.id)).filter_map(slot => slot.chapter_id))
}

// Whether moving these items there would give that relative a chapter that they don't see now. The
// page asks the keeper by this, and the server checks by it that she was asked.
pub fn would_show(
  slots: [Slot],
  visible_ids: Set<Text>,
  moved_ids: [Text],
  chapter_id: Text,
) -> Bool {
  moved_ids.any(id => visible_ids.has(id)) and not ids_seen(slots, visible_ids).has(chapter_id)
}

// ## What the claims mean

pub spec fn is_seen(slots: [Slot], reader: Reader, id: Text) -> Bool {
  any slot in slots {
    slot.chapter_id == id and sharing.is_visible(slots, reader, slot.id)
  }
}

// The same items in any order, with these ones now in this chapter.
pub spec fn is_rearranged(
  old_slots: [Slot],
  new_slots: [Slot],
  moved_ids: [Text],
  chapter_id: Text?,
) -> Bool {
  (every slot in old_slots { new_slots.has(after_move(slot, moved_ids, chapter_id)) })
    and every slot in new_slots {
      any other in old_slots { identical(slot, after_move(other, moved_ids, chapter_id)) }
    }
}

spec fn after_move(slot: Slot, moved_ids: [Text], chapter_id: Text?) -> Slot {
  if moved_ids.has(slot.id) { Slot { ..slot, chapter_id } } else { slot }
}

// A move shows or hides no item. It gives a relative the chapter that it's to, exactly when that
// is new to them and they see a moved item, and it gives them no other.
pub proof fn move_shows_only_its_chapter(
  old_slots: [Slot],
  new_slots: [Slot],
  moved_ids: [Text],
  chapter_id: Text?,
  reader: Reader,
) {
  require is_rearranged(old_slots, new_slots, moved_ids, chapter_id)
  claim every id: Text {
    sharing.is_visible(old_slots, reader, id) == sharing.is_visible(new_slots, reader, id)
  }

  claim every id: Text {
    (is_seen(new_slots, reader, id) and not is_seen(old_slots, reader, id))
      == (chapter_id == id and is_news(old_slots, reader, moved_ids, id))
  }

  prove every ids: Set<Text> {
    sharing.is_safe(old_slots, reader, ids) == sharing.is_safe(new_slots, reader, ids)
  }
}

pub spec fn is_news(slots: [Slot], reader: Reader, moved_ids: [Text], chapter_id: Text) -> Bool {
  not is_seen(slots, reader, chapter_id)
    and any id in moved_ids { sharing.is_visible(slots, reader, id) }
}
