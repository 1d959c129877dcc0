// Which chapters are folded shut on the keeper's list. They're still shut when she comes back from
// the editor, until the page is reloaded.
var folded_ids = Set<Text>()

// The items in no chapter can't be folded.
pub fn is_folded(chapter_id: Text?) -> Bool { chapter_id is some(id) and @folded_ids.has(id) }

pub fn toggle(chapter_id: Str) {
  if not @folded_ids.swap_remove(chapter_id) { @folded_ids.add(chapter_id) }
}
