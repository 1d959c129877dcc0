// The keeper's list of all her items, which the page calls "My book".
import icons { Icon }
import ../../share/chapter { Chapter }
import ../../src/family
import ../../src/items
import ./arrangement { Arrangement }
import ./chapter_dialogs { AddChapter, MoveChapters }
import ./layout { Shell }
import ./preview_links { PreviewLinks }
import ./readership { Readership }

view ItemListScreen() at "/items" in Shell {
  live outline = await Server.items.outline()
  live members = await Server.family.list()
  live readership = Readership(@outline.items, @members, @outline.today)

  <title>{@outline.title}</title>
  <main class="flow">
    <header>
      <hgroup>
        <h1>{@outline.title}</h1>
        <p>"Drag your items into order. Each reader gets theirs in that order, with no gaps."</p>
      </hgroup>
      <div class="row">
        <a class="button ghost" href="/items/cover"><Icon name={icons.book}/>"Cover"</a>
        <a class="button primary" href="/items/new">
          <Icon name={icons.pen_line}/>"Write something"
        </a>
      </div>
    </header>
    <PreviewLinks readership={@readership}/>
    if @outline.items.is_empty() {
      <p class="empty">
        "The pages are waiting. Begin with a story that you've told a hundred times."
      </p>
    }
    <ChapterButtons chapters={@outline.chapters}/>
    <Arrangement outline={@outline} readership={@readership}/>
  </main>
}

view ChapterButtons(chapters: [Chapter]) {
  var is_adding = false
  var is_moving = false

  <div class="row">
    <button on.click={@is_adding = true}><Icon name={icons.plus}/>"Add a chapter"</button>
    if chapters.size > 1 {
      <button on.click={@is_moving = true}>
        <Icon name={icons.arrow_up_down}/>"Move chapters"
      </button>
    }
  </div>
  if @is_adding { <AddChapter on.close={@is_adding = false}/> }
  if @is_moving {
    <MoveChapters saved={chapters} on.close={@is_moving = false}/>
  }
}
