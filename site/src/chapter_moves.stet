// Asks the keeper before a move gives a chapter's title away.
import widgets/dialog
import ../../share/chapter { Chapter }
import ../../src/items { Listed }
import ./readership { Readership, slots_of }

// Returns the ids of the relatives who'd see the chapter once these items were in it, and don't
// today, or none if she cancels. `items` is the book as she sees it, with any moves on their way.
pub fn agreed_relatives(
  readership: Readership,
  items: [Listed],
  moved_ids: [Text],
  target: Chapter?,
) -> List<Text>? {
  Chapter { id, title } = target else return []
  slots = slots_of(items)
  ids = readership.shares
    .filter(share => chapter.would_show(slots, share.visible_ids, moved_ids, id))
    .map(share => share.id)
  if ids.is_empty() { return ids }

  question = "Show the chapter “{title}” to {readership.names_of(ids)}?"
  detail = "They don't see it today. After this move, its title will be in their book."
  if await dialog.confirm(question, detail, accept: "Move and show it", is_destructive: true) {
    ids
  } else {
    none
  }
}
