// Tells the keeper, before she saves, who would read an item and which other items and chapters
// that would hide, show or keep from arriving.
import locale
import ../../share/chapter { Chapter }
import ../../share/sharing { Sharing }
import ../../src/family { Member }
import ../../src/items { Listed, Outline }
import ./readership { Readership }
import ./standings { MissMark, StandingMark }

// Stands in for the id that the server will give a new item. No saved item has it.
const unsaved_id = "unsaved"

pub view Forecast(
  saved_id: Text?,
  sharing: Sharing,
  chapter_id: Text?,
  outline: Outline,
  members: [Member],
) {
  live saved = outline.items
  live id = saved_id else unsaved_id
  live edited = Listed {
    id: @id,
    kind: :note,
    title: "this item",
    caption: "",
    sharing,
    chapter_id,
  }

  live before = Readership(@saved, members, outline.today)
  live after = Readership(@saved.filter(item => item.id != @id) + [@edited], members, outline.today)

  <section class="forecast" aria-label="Once you save">
    <h2>"Once you save"</h2>
    <ul>
      for i, share in @after.shares {
        <li>
          <b>{share.name}</b>
          <StandingMark standing={@after.standing(@edited, share)}/>

          // SurpriseFields warns of a relative who isn't among its readers.
          if share.missed.get(@id) is some(obstacle) and obstacle is :item(_) {
            <MissMark warning={@after.warning(@edited, share.name, obstacle)}/>
          }
          was = @before.shares[i]
          gained = only_in(share.visible_ids, was.visible_ids, @saved, @id)
          lost = only_in(was.visible_ids, share.visible_ids, @saved, @id)
          stopped = only_in(Set.of(share.missed.keys()), Set.of(was.missed.keys()), @saved, @id)
          if not gained.is_empty() {
            <p class="alert warning">"{share.name} will also get {locale.list(gained)}."</p>
          }
          if not lost.is_empty() {
            <p class="alert">"{share.name} will also lose {locale.list(lost)}."</p>
          }
          if chapters_only_in(share.chapter_ids, was.chapter_ids, outline.chapters) is some(names) {
            <p class="alert warning">"{share.name} will get {names}."</p>
          }
          if chapters_only_in(was.chapter_ids, share.chapter_ids, outline.chapters) is some(names) {
            <p class="alert">"{share.name} will lose {names}."</p>
          }
          if not stopped.is_empty() {
            <p class="alert danger">"{locale.list(stopped)} won't reach {share.name}."</p>
          }
        </li>
      }
    </ul>
  </section>
}

// The titles of the items in one set and not the other, apart from the one that's being edited.
fn only_in(
  some_ids: Set<Text>,
  other_ids: Set<Text>,
  items: [Listed],
  edited_id: Str,
) -> List<Text> {
  ids = some_ids.difference(other_ids)
  items.filter(item => item.id != edited_id and ids.has(item.id)).map(item => "“{item.title}”")
}

// Names the chapters in one set and not the other, if there are any.
fn chapters_only_in(some_ids: Set<Text>, other_ids: Set<Text>, chapters: [Chapter]) -> Text? {
  ids = some_ids.difference(other_ids)
  titles = chapters.filter(it => ids.has(it.id)).map(it => "“{it.title}”")
  if titles.is_empty() { return none }
  "the {if titles.size == 1 { "chapter" } else { "chapters" }} {locale.list(titles)}"
}
