// The top of a chapter on the keeper's list.
import calls
import icons { Icon }
import widgets/toasts
import ../../share/chapter { Chapter }
import ../../src/chapters
import ./chapter_dialogs { RenameChapter }
import ./folding
import ./readership { names_of, Readership }

pub view ChapterHeading(chapter: Chapter, item_count: Int, readership: Readership) {
  live is_folded = folding.is_folded(chapter.id)
  live decision = calls.deciding_on(chapter)
  var is_renaming = false

  fn delete() {
    await Server.chapters.delete(@decision.seen)
    toasts.show("Deleted.", kind: :success)
  }

  <header class="chapter-heading">
    <button
      id="fold-{chapter.id}"
      class="ghost icon"
      aria-label="Items of {chapter.title}"
      aria-expanded={not @is_folded}
      on.click={folding.toggle(chapter.id)}
    >
      <Icon name={if @is_folded { icons.chevron_right } else { icons.chevron_down }}/>
    </button>
    <div class="naming">
      <h2>{chapter.title}</h2>
      <p class="muted">
        <span>{item_count.with_noun("item", "items")}</span>
        <SeenBy chapter={chapter} readership={readership}/>
      </p>
    </div>
    <button class="ghost small" aria-label="Rename {chapter.title}" on.click={@is_renaming = true}>
      <Icon name={icons.pencil}/><span class="wide-only">"Rename"</span>
    </button>
    <button class="ghost small" aria-label="Delete {chapter.title}" on.click={await delete()}>
      <Icon name={icons.trash_2}/><span class="wide-only">"Delete"</span>
    </button>
  </header>
  if @is_renaming {
    <RenameChapter chapter={chapter} on.close={@is_renaming = false}>
      <SeenBy chapter={chapter} readership={readership}/>
    </RenameChapter>
  }
}

view SeenBy(chapter: Chapter, readership: Readership) {
  live reader_ids = readership.readers_of(chapter.id)

  <span class="seen-by">
    if @reader_ids.is_empty() {
      <Icon name={icons.eye_off}/>"No relative sees it today"
    } else {
      <Icon name={icons.eye}/>"Seen today by {names_of(@reader_ids, readership.members)}"
    }
  </span>
}
