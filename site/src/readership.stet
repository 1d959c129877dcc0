// Works out, for the keeper's screens, who reads each item today and why the others don't. It uses
// the same `visible_ids` as the server does for an edition.
import locale
import time
import ../../share/sharing { Reader, Sharing, Slot }
import ../../src/family { Member }
import ../../src/items { Listed }

// `behind` has the title of a hidden item that this one refers to.
pub type Standing = reads | not_chosen | surprised(time.Date?) | behind(Text)

// One relative's share of the book.
pub data Share { key id: Text, name: Text, visible_ids: Set<Text> }

pub data Readership { items: List<Listed>, today: time.Date, shares: List<Share> }

pub fn Readership.new(items: [Listed], members: [Member], today: time.Date) -> Readership {
  slots = items.map(item => Slot { id: item.id, sharing: item.sharing })
  shares = members.map(member => Share {
    id: member.id,
    name: member.contact.name,
    visible_ids: sharing.visible_ids(slots, Reader { id: member.id, today }),
  })

  Readership { items, today, shares }
}

pub fn Readership.reads(self, relative_id: Str, item: Listed) -> Bool {
  @shares.any(share => share.id == relative_id and share.visible_ids.has(item.id))
}

pub fn Readership.standing(self, item: Listed, share: Share) -> Standing {
  if share.visible_ids.has(item.id) { return :reads }
  if not item.sharing.audience.includes(share.id) { return :not_chosen }
  reader = Reader { id: share.id, today: @today }
  if item.sharing.surprise is some(surprise) and surprise.is_kept_from(reader) {
    return :surprised(surprise.until)
  }

  hidden_id = item.sharing.refers_to.first_where(id => not share.visible_ids.has(id))
  :behind(@title_of(hidden_id else panic("nothing else hides an item")))
}

pub fn Standing.label(self) -> Text {
  match self {
    :reads => "Can read it"
    :not_chosen => "Not for them"
    :surprised(until) => "A surprise{until_text(until)}"
    :behind(title) => "Hidden along with “{title}”"
  }
}

pub fn until_text(until: time.Date?) -> Text {
  if until is some(day) { " until {locale.date(day)}" } else { "" }
}

// The names of those who'd read the item but for what it refers to, by the title of what that is.
pub fn Readership.held_back(self, item: Listed) -> Map<Text, List<Text>> {
  var names = Map<Text, List<Text>>()
  for share in @shares {
    if @standing(item, share) is :behind(title) { names.get_or_insert(title, []).push(share.name) }
  }

  names
}

pub fn Readership.title_of(self, item_id: Str) -> Text {
  @items.first_where(item => item.id == item_id)?.title else "a deleted item"
}

pub fn Readership.names_of(self, relative_ids: [Text]) -> Text {
  locale.list(@shares.filter(share => relative_ids.has(share.id)).map(share => share.name))
}
