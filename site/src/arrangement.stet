// The rows of the keeper's list, which she drags or ticks to move them, and its chapters.
import extra/sortable { Column }
import ../../share/chapter { Chapter }
import ../../src/items { Listed, Outline }
import ./chapter_heading { ChapterHeading }
import ./chapter_moves { agreed_relatives, TickedBar }
import ./folding { is_folded }
import ./item_row { ItemRow }
import ./pending_moves { with_moves }
import ./readership { Readership }

// The items in no chapter, and then each chapter's.
pub view Arrangement(outline: Outline, readership: Readership) {
  live ordered = as_dropped(
    outline.items,
    Server.items.move.pending.map(call => (call.args.id, call.args.before, call.args.chapter_id)),
  )

  live targets: List<Chapter?> = [none] + outline.chapters.map(it => some(it))

  // A folded chapter's list is empty, so what's dropped there goes last.
  live unfolded = @ordered.filter(item => not is_folded(item.chapter_id))
  live lists = @targets.map(target => @unfolded.filter(item => item.chapter_id == target?.id))
  live board = sortable.board(@lists, item => item.id, item => item.title, on.move: drop(value))
  var ticked_ids = Set<Text>()

  action drop(move: sortable.Move<Text>) {
    overlap if running

    target = @targets[move.to.list]
    agreed = await agreed_relatives(readership, @ordered, [move.id], target) else return
    Server.items.move(move.id, move.before, target?.id, agreed)
    if target is some(it) and is_folded(it.id) { Window.focus("fold-{it.id}") }
  }

  if not outline.chapters.is_empty() {
    <p class="muted hint wide-only">
      "By keyboard, Space on a handle lifts an item. ↑ and ↓ move it, and ← and → change its chapter."
    </p>
  }
  for at, target in @targets key target?.id {
    <div
      class="group"
      class.in-parts={not outline.chapters.is_empty()}
      class.folded={is_folded(target?.id)}
    >
      if target is some(it) {
        <ChapterHeading
          chapter={it}
          item_count={@ordered.count(item => item.chapter_id == it.id)}
          readership={readership}
        />
      } else if not outline.chapters.is_empty() {
        <h2 class="loose muted">"In no chapter"</h2>
      }
      <Column
        class="items"
        board={@board}
        index={at}
        label={
          target?.title else if outline.chapters.is_empty() { "Items" } else { "In no chapter" }
        }
      >
        view row(item) {
          <label class="tick">
            <input
              type="checkbox"
              aria-label="Tick {item.title}"
              checked={@ticked_ids.has(item.id)}
              on.change={
                if checked { @ticked_ids.add(item.id) } else { @ticked_ids.swap_remove(item.id) }
              }
            />
          </label>
          <ItemRow item={item} readership={readership}/>
        }
      </Column>
    </div>
  }
  <TickedBar
    ticked_ids={edit @ticked_ids}
    items={@ordered}
    chapters={outline.chapters}
    readership={readership}
  />
}

// Each move is an item, the one that it goes before, and its chapter. Only the order within each
// chapter is kept.
fn as_dropped(saved: [Listed], moves: [(Text, Text?, Text?)]) -> List<Listed> {
  var ordered = with_moves(saved, moves.map(((id, before, _)) => (id, before)), item => item.id)
  for (id, _, chapter_id) in moves {
    if edit ordered.first_where(item => item.id == id) is some(item) {
      item.chapter_id = chapter_id
    }
  }

  ordered
}
