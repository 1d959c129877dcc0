// What the keeper's list says about one item.
import locale
import ../../src/items { Listed }
import ./kinds { KindIcon }
import ./readership { Readership }
import ./sharing_badges { SharingBadges }
import ./standings { MissMark }

pub view ItemRow(item: Listed, readership: Readership) {
  <div class="item">
    <span class="kind {item.kind.name}" role="img" aria-label={item.kind.label}>
      <KindIcon kind={item.kind}/>
    </span>
    <div class="about">
      <h2><a href="/items/{item.id}" draggable="false">{item.title}</a></h2>
      if not item.sharing.refers_to.is_empty() {
        titles = item.sharing.refers_to.map(id => "“{readership.title_of(id)}”")
        <p class="muted">"Refers to {locale.list(titles)}"</p>
      }
      for obstacle, names in readership.missed_by(item) key obstacle {
        <MissMark warning={readership.warning(item, locale.list(names), obstacle)}/>
      }
    </div>
    <div class="badges"><SharingBadges item={item} readership={readership}/></div>
    <a
      class="button small wide-only"
      href="/items/{item.id}"
      draggable="false"
      aria-label="Edit {item.title}"
    >
      "Edit"
    </a>
  </div>
}
