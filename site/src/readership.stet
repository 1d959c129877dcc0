// Works out, for the keeper's screens, who reads each item and chapter today, why the others don't,
// and which surprises won't arrive. It uses the same `visible_ids` as the server does for an
// edition.
import locale
import time
import ../../share/chapter
import ../../share/sharing { Reader, Sharing, Slot }
import ../../share/surprises { Obstacle }
import ../../src/family { Member }
import ../../src/items { Listed }

// `behind` has the title of a hidden item that this one refers to.
pub type Standing = reads | not_chosen | surprised(time.Date?) | behind(Text)

// One relative's share of the book. `missed` has the ids of the surprises that won't reach them.
pub data Share {
  key id: Text,
  name: Text,
  visible_ids: Set<Text>,
  chapter_ids: Set<Text>,
  missed: Map<Text, Obstacle>,
}

pub data Readership {
  items: List<Listed>,
  members: List<Member>,
  today: time.Date,
  shares: List<Share>,
}

pub fn Readership.new(items: [Listed], members: [Member], today: time.Date) -> Readership {
  slots = slots_of(items)
  obstacles = surprises.obstacles(slots, members.map(member => member.id), today)
  shares = List.filled_by(members.size, i => {
    visible_ids = sharing.visible_ids(slots, Reader { id: members[i].id, today })
    Share {
      id: members[i].id,
      name: members[i].contact.name,
      chapter_ids: chapter.ids_seen(slots, visible_ids),
      visible_ids,
      missed: obstacles[i],
    }
  })

  Readership { items, members, today, shares }
}

pub fn slots_of(items: [Listed]) -> List<Slot> {
  items.map(item => Slot { id: item.id, sharing: item.sharing, chapter_id: item.chapter_id })
}

// The ids of the relatives who see this chapter.
pub fn Readership.readers_of(self, chapter_id: Str) -> List<Text> {
  @shares.filter(share => share.chapter_ids.has(chapter_id)).map(share => share.id)
}

pub fn Readership.reads(self, relative_id: Str, item: Listed) -> Bool {
  @shares.any(share => share.id == relative_id and share.visible_ids.has(item.id))
}

pub fn Readership.standing(self, item: Listed, share: Share) -> Standing {
  if share.visible_ids.has(item.id) { return :reads }
  if not item.sharing.audience.includes(share.id) { return :not_chosen }
  reader = Reader { id: share.id, today: @today }
  if item.sharing.surprise is some(surprise) and surprise.is_kept_from(reader) {
    return :surprised(surprise.until)
  }

  hidden_id = item.sharing.refers_to.first_where(id => not share.visible_ids.has(id))
  :behind(@title_of(hidden_id else panic("nothing else hides an item")))
}

pub fn Standing.label(self) -> Text {
  match self {
    :reads => "Can read it"
    :not_chosen => "Not for them"
    :surprised(until) => "A surprise{until_text(until)}"
    :behind(title) => "Hidden along with “{title}”"
  }
}

pub fn until_text(until: time.Date?) -> Text {
  if until is some(day) { " until {locale.date(day)}" } else { "" }
}

// The names of those who'd read the item but for what it refers to, by the title of what that is.
pub fn Readership.held_back(self, item: Listed) -> Map<Text, List<Text>> {
  var names = Map<Text, List<Text>>()
  for share in @shares {
    if @standing(item, share) is :behind(title) { names.get_or_insert(title, []).push(share.name) }
  }

  names
}

// The names of those whom a waiting surprise won't reach, by what's in their way.
pub fn Readership.missed_by(self, item: Listed) -> Map<Obstacle, List<Text>> {
  var names = Map<Obstacle, List<Text>>()
  for share in @shares {
    if share.missed.get(item.id) is some(obstacle) {
      names.get_or_insert(obstacle, []).push(share.name)
    }
  }

  names
}

pub fn Readership.warning(self, item: Listed, names: Str, obstacle: Obstacle) -> Text {
  :item(id) = obstacle else return "Won't reach {names}, because it isn't for them"
  when = if item.sharing.surprise?.until is none { " if you end it today" } else { "" }
  "Won't reach {names}{when}, because it leads to “{@title_of(id)}”"
}

pub fn Readership.title_of(self, item_id: Str) -> Text {
  @items.first_where(item => item.id == item_id)?.title else "a deleted item"
}

// As in "Tom and Maya", in the order of her family.
pub fn names_of(ids: [Text], members: [Member]) -> Text {
  locale.list(members.filter(it => ids.has(it.id)).map(it => Text(it.contact.name)))
}
