// Stops a draft's first Save if who gets its item has changed since she typed it.
//
// A stored draft has only the parts that she edited, so words that were for her alone could come
// back under readers who were chosen since. The form stops a press for a change that arrives while
// it's open, but not for one that came while the draft was away. So:
// - `draft_terms` keeps on the device who the item was for as she typed, and notices a change.
// - `saver` then stops each press, until one has told her of the item as it is now.
// - `SaveButton` keeps a double click from counting as two presses.
import calls { Edit }
import drafts
import json { Json }
import storage
import ../../share/sharing { Sharing }
import ../../src/items { Details, Item }

// All that decides who gets an item's words, and which chapter's title with them.
data Terms { sharing: Sharing, chapter_id: Text? }

// ## Stopping a press

// A copy of what the form says when it stops a press itself, so that both stops read the same.
// src/returning_drafts.tests compares them.
const stop_message =
  "That wasn't saved, because this has changed since you opened it. Please check it and try again."

pub type Press = stops | saves

// `saved` is a function because a plain argument holds what was last drawn, and a refusal can bring
// a newer item before the next draw. `is_edited` says whether the form differs from that item.
pub helper saver(saved: fn() -> Item, is_edited: Bool) {
  live item = saved()
  live terms = Terms { sharing: @item.details.sharing, chapter_id: @item.details.chapter_id }
  live typed_under = draft_terms(@terms, is_edited)
  var terms_told: Terms? = none
  pub live has_stopped = @typed_under.are_stale and @terms_told is not none

  // Call this before the form is read. The form may end the press then, to ask about a change of
  // its own, and she mustn't be stopped again after that.
  pub fn count_press(are_fields_valid: Bool) -> Press {
    if not @typed_under.are_stale or @terms_told == @terms { return :saves }

    // A press that only gets her to mend a field tells her nothing.
    if are_fields_valid { @terms_told = @terms }
    :stops
  }

  pub fn finish_press(press: Press, change: Edit<Details>) {
    if press is :stops { fail calls.invalid(stop_message) }

    // The server stops it for a change that the page hadn't heard of, and that tells her too.
    await Server.items.update(@item.id, change) catch e {
      if e.code == "changed_elsewhere" { @terms_told = @terms }
      fail e
    }
  }
}

pub view StopNotice(saver: saver) {
  if saver.has_stopped {
    <p class="alert warning">
      "Its readers, surprise, references or chapter have changed since you typed this."
    </p>
  }
}

// The second half of a double click mustn't get past a stop that she hasn't read.
pub view SaveButton() {
  <button class="primary" on.click={if event.click_count > 1 { event.prevent_default() }}>
    "Save"
  </button>
}

// ## Noticing a change

// By the address of the item's editor, since a draft's id changes as it goes from tab to tab. An
// item is only here if all of its drafts were typed under the same terms.
data Remembered { terms: Map<Text, Terms> = Map() }
Remembered is Json

// For the editor that's on the screen. `saved` is what its item has now, and `is_edited` says
// whether its form differs from the item.
helper draft_terms(saved: Terms, is_edited: Bool) {
  live slot = storage.slot("draft terms", Remembered {}, area: :unsent)
  live own_drafts = drafts.all.filter(draft => draft.has_form)
  live path = @own_drafts.first()?.path
  live never_left_form = @own_drafts.any(draft => draft.status is :editing and draft.has_new_edits)

  // That includes a draft whose terms were never kept, or have been forgotten.
  live differ_from_saved =
    is_edited and @path is some(path) and @slot.value.terms.get(path) != saved

  pub live are_stale = @differ_from_saved and not @never_left_form

  task remember {
    run while @never_left_form

    [only] = @own_drafts else return
    (own_path, current, paths) = (copy only.path, copy saved, drafts.all.map(draft => draft.path))
    @slot.change(it => {
      it.terms.retain((other, _) => paths.has(other))
      it.terms[own_path] = current
    })
  }

  // She may type more under the new terms, so changing them back doesn't make the draft safe.
  task forget {
    run while @differ_from_saved

    own_path = copy (@path else return)
    _ = @slot.change(it => it.terms.swap_remove(own_path))
  }
}
