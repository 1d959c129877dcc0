// The top of a chapter on the keeper's list.
import icons { Icon }
import ../../share/chapter { Chapter }
import ./readership { Readership }

pub view ChapterHeading(chapter: Chapter, item_count: Int, readership: Readership) {
  live reader_ids = readership.readers_of(chapter.id)

  <header class="chapter-heading">
    <div class="naming">
      <h2>{chapter.title}</h2>
      <p class="muted">
        <span>{item_count.with_noun("item", "items")}</span>
        <span class="seen-by">
          if @reader_ids.is_empty() {
            <Icon name={icons.eye_off}/>"No relative sees it today"
          } else {
            <Icon name={icons.eye}/>"Seen today by {readership.names_of(@reader_ids)}"
          }
        </span>
      </p>
    </div>
  </header>
}
