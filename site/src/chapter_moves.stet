// Moving items between chapters. The keeper is asked before a move gives a chapter's title away.
import icons { Icon }
import widgets/dialog
import widgets/menus { Menu, MenuItem }
import widgets/toasts
import ../../share/chapter { Chapter }
import ../../src/items { Listed }
import ./readership { names_of, Readership, slots_of }

// Moves the ticked items together. `items` is the book as she sees it.
pub view TickedBar(
  edit ticked_ids: Set<Text>,
  items: [Listed],
  chapters: [Chapter],
  readership: Readership,
) {
  // Another device may have deleted an item since she ticked it.
  live ids = items.map(item => item.id).filter(id => @ticked_ids.has(id))

  action move_to(target: Chapter?) {
    skip if running

    moved_ids = copy @ids
    agreed = await agreed_relatives(readership, items, moved_ids, target) else return
    await Server.items.move_together(moved_ids, target?.id, agreed)
    for id in moved_ids { @ticked_ids.swap_remove(id) }
    toasts.show("Moved {moved_ids.size.with_noun("item", "items")}.", kind: :success)
  }

  if not @ids.is_empty() {
    <div class="ticked-bar card" role="region" aria-label="Ticked items">
      <b role="status">"{@ids.size} ticked"</b>
      <Menu class="primary">
        view label() { "Move to the end of…" }
        <MenuItem on.click={move_to(none)}><i>"Those in no chapter"</i></MenuItem>
        for it in chapters { <MenuItem on.click={move_to(it)}>{it.title}</MenuItem> }
      </Menu>
      <button class="ghost" aria-label="Untick all" on.click={@ticked_ids.clear()}>
        <Icon name={icons.x}/><span class="wide-only">"Untick all"</span>
      </button>
    </div>
  }
}

// Returns the ids of the relatives who'd see the chapter once these items were in it, and don't
// today, or none if she cancels. `items` is the book as she sees it, with any moves on their way.
pub fn agreed_relatives(
  readership: Readership,
  items: [Listed],
  moved_ids: [Text],
  target: Chapter?,
) -> List<Text>? {
  Chapter { id, title } = target else return []
  slots = slots_of(items)
  ids = readership.shares
    .filter(share => chapter.would_show(slots, share.visible_ids, moved_ids, id))
    .map(share => share.id)
  if ids.is_empty() { return ids }

  question = "Show the chapter “{title}” to {names_of(ids, readership.members)}?"
  detail = "They don't see it today. After this move, its title will be in their book."
  if await dialog.confirm(question, detail, accept: "Move and show it", is_destructive: true) {
    ids
  } else {
    none
  }
}
