// Remembers who an item was for when its draft was typed. A stored draft has only the parts that
// she edited, so words that were for her alone would come back under any readers chosen since.
import drafts
import json { Json }
import storage
import ../../share/sharing { Sharing }

// All that decides who gets an item's words, and which chapter's title with them.
pub data Terms { sharing: Sharing, chapter_id: Text? }

// By the address of the item's editor, since a draft's id changes as it goes from tab to tab. An
// item is only here if all of its drafts were typed under the same terms.
data Remembered { terms: Map<Text, Terms> = Map() }
Remembered is Json

// For the editor that's on the screen. `saved` is what its item has now, and `is_edited` says
// whether its form differs from the item.
pub helper watch(saved: Terms, is_edited: Bool) {
  live slot = storage.slot("draft terms", Remembered {}, area: :unsent)
  live own_drafts = drafts.all.filter(draft => draft.has_form)
  live path = @own_drafts.first()?.path
  live was_begun_here = @own_drafts.any(draft => draft.status is :editing and draft.has_new_edits)
  live differs = is_edited and @path is some(path) and @slot.value.terms.get(path) != saved

  // The form itself notices a change while a draft has never left it.
  pub live have_changed = @differs and not @was_begun_here

  task remember {
    run while @was_begun_here

    [only] = @own_drafts else return
    (own_path, current, paths) = (copy only.path, copy saved, drafts.all.map(draft => draft.path))
    @slot.change(it => {
      it.terms.retain((other, _) => paths.has(other))
      it.terms[own_path] = current
    })
  }

  // She may type more under the new terms, so changing them back doesn't make the draft safe.
  task forget {
    run while @differs

    own_path = copy (@path else return)
    _ = @slot.change(it => it.terms.swap_remove(own_path))
  }
}
