// The items that the keeper can mark as references. If she mistook one for another with the same
// title, what she wrote could reach the very people that it was to be kept from.
import ../../share/look_alikes
import ../../src/family { Member }
import ../../src/items { Listed }
import ./readership { names_of }

// `hint` goes after the title. It's empty unless another item's title looks the same.
pub data Target { key id: Text, title: Text, hint: Text }

pub fn Target.label(self) -> Text { "{@title}{@hint}" }

pub fn list(items: [Listed], members: [Member]) -> List<Target> {
  keys = items.map(item => look_alikes.key(item.title))
  var counts = Map<Text, Int>()
  for key in keys { counts.get_or_insert(key, 0) += 1 }

  List.filled_by(items.size, at => Target {
    id: items[at].id,
    title: items[at].title,
    hint: if counts[keys[at]] > 1 { hint_for(items[at], at + 1, members) } else { "" },
  })
}

// Its place in the book is the one thing that always differs.
fn hint_for(item: Listed, place: Int, members: [Member]) -> Text {
  var facts: List<Text> = ["no. {place}"]
  if not item.caption.is_blank() { facts.push(item.caption) }
  facts.push(match item.sharing.audience {
    :family => "for the whole family"
    :chosen(ids) => "for {names_of(ids, members)}"
    :keeper_only => "only for you"
  })

  if item.sharing.surprise is some(surprise) {
    facts.push("a surprise for {names_of(surprise.kept_from, members)}")
  }

  " ({facts.join(", ")})"
}
