// Tells the keeper, before she saves, who would read an item and which other items and chapters
// that would hide, show or keep from arriving.
import locale
import ../../share/sharing { Sharing }
import ../../src/family { Member }
import ../../src/items { Listed, Outline }
import ./readership { Readership }
import ./standings { MissMark, StandingMark }

// Stands in for the id that the server will give a new item. No saved item has it.
const unsaved_id = "unsaved"

// An item or a chapter.
data Titled { id: Text, title: Text }

pub view Forecast(
  saved_id: Text?,
  sharing: Sharing,
  chapter_id: Text?,
  outline: Outline,
  members: [Member],
) {
  live id = saved_id else unsaved_id
  live edited = Listed {
    id: @id,
    kind: :note,
    title: "this item",
    caption: "",
    sharing,
    chapter_id,
  }

  live others = outline.items.filter(item => item.id != @id)
  live before = Readership(outline.items, members, outline.today)
  live after = Readership(@others + [@edited], members, outline.today)
  live items = @others.map(it => Titled { id: it.id, title: it.title })
  live chapters = outline.chapters.map(it => Titled { id: it.id, title: it.title })

  <section class="forecast" aria-label="Once you save">
    <h2>"Once you save"</h2>
    <ul>
      for i, share in @after.shares {
        <li>
          <b>{share.name}</b>
          <StandingMark standing={@after.standing(@edited, share)}/>

          // SurpriseFields warns of a relative who isn't among its readers.
          if share.missed.get(@id) is some(obstacle) and obstacle is :item(_) {
            <MissMark warning={@after.warning(@edited, share.name, obstacle)}/>
          }
          was = @before.shares[i]
          gained = only_in(share.visible_ids, was.visible_ids, @items)
          lost = only_in(was.visible_ids, share.visible_ids, @items)
          stopped = only_in(Set.of(share.missed.keys()), Set.of(was.missed.keys()), @items)
          gained_chapters = only_in(share.chapter_ids, was.chapter_ids, @chapters)
          lost_chapters = only_in(was.chapter_ids, share.chapter_ids, @chapters)
          if not gained.is_empty() {
            <p class="alert warning">"{share.name} will also get {locale.list(gained)}."</p>
          }
          if not lost.is_empty() {
            <p class="alert">"{share.name} will also lose {locale.list(lost)}."</p>
          }
          if not gained_chapters.is_empty() {
            <p class="alert warning">"{share.name} will get {chapters_called(gained_chapters)}."</p>
          }
          if not lost_chapters.is_empty() {
            <p class="alert">"{share.name} will lose {chapters_called(lost_chapters)}."</p>
          }
          if not stopped.is_empty() {
            <p class="alert danger">"{locale.list(stopped)} won't reach {share.name}."</p>
          }
        </li>
      }
    </ul>
  </section>
}

// The titles, in quotes, of the items or chapters that are in one set and not the other.
fn only_in(some_ids: Set<Text>, other_ids: Set<Text>, all: [Titled]) -> List<Text> {
  ids = some_ids.difference(other_ids)
  all.filter(it => ids.has(it.id)).map(it => "“{it.title}”")
}

fn chapters_called(titles: [Text]) -> Text {
  "the {if titles.size == 1 { "chapter" } else { "chapters" }} {locale.list(titles)}"
}
