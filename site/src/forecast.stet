// Tells the keeper, before she saves, who would read an item and what else that would hide or show.
import locale
import time
import ../../share/sharing { Sharing }
import ../../src/family { Member }
import ../../src/items { Listed }
import ./readership { Readership, Share }
import ./standings { StandingMark }

// `id` isn't among `saved` if the item is new.
pub view Forecast(id: Str, sharing: Sharing, saved: [Listed], members: [Member], today: time.Date) {
  live edited = Listed { id, kind: :note, title: "this item", caption: "", sharing }
  live before = Readership(saved, members, today)
  live after = Readership(saved.filter(item => item.id != id) + [@edited], members, today)

  <section class="forecast" aria-label="Once you save">
    <h2>"Once you save"</h2>
    <ul>
      for i, share in @after.shares {
        <li>
          <b>{share.name}</b>
          <StandingMark standing={@after.standing(@edited, share)}/>
          gained = only_in(share, @before.shares[i], saved, id)
          lost = only_in(@before.shares[i], share, saved, id)
          if not gained.is_empty() {
            <p class="alert warning">"{share.name} will also get {locale.list(gained)}."</p>
          }
          if not lost.is_empty() {
            <p class="alert">"{share.name} will also lose {locale.list(lost)}."</p>
          }
        </li>
      }
    </ul>
  </section>
}

// The titles that are in one share and not the other, apart from the item that's being edited.
fn only_in(share: Share, other: Share, items: [Listed], edited_id: Str) -> List<Text> {
  ids = share.visible_ids.difference(other.visible_ids)
  items.filter(item => item.id != edited_id and ids.has(item.id)).map(item => "“{item.title}”")
}
