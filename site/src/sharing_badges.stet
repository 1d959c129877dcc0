// The badges on a row of the keeper's list, which say who an item is for and who it's hidden from.
import icons { Icon }
import locale
import time
import ../../src/items { Listed }
import ./readership { names_of, Readership, until_text }

pub view SharingBadges(item: Listed, readership: Readership) {
  match item.sharing.audience {
    :family => <span class="badge"><Icon name={icons.users}/>"Whole family"</span>
    :chosen(ids) => <span class="badge primary">
      <Icon name={icons.heart}/>"For {names_of(ids, readership.members)}"
    </span>
    :keeper_only => <span class="badge primary"><Icon name={icons.lock}/>"Only you"</span>
  }
  if item.sharing.surprise is some(surprise) {
    if surprise.until is some(day) and day <= readership.today {
      <OpenedBadges item={item} surprised={surprise.kept_from} day={day} readership={readership}/>
    } else {
      names = names_of(surprise.kept_from, readership.members)
      <span class="badge warning">
        <Icon name={icons.gift}/>"Surprise for {names}{until_text(surprise.until)}"
      </span>
    }
  }
  for title, names in readership.held_back(item) key title {
    <span class="badge warning">
      <Icon name={icons.link}/>"Hidden from {locale.list(names)} along with “{title}”"
    </span>
  }
}

// Its day has come, but it may not be meant for them, or may refer to something that isn't.
view OpenedBadges(item: Listed, surprised: [Text], day: time.Date, readership: Readership) {
  live reached = surprised.filter(id => readership.reads(id, item))
  live missed = surprised.filter(id => not readership.reads(id, item))

  if not @reached.is_empty() {
    <span class="badge success">
      <Icon name={icons.party_popper}/>
      "Opened for {names_of(@reached, readership.members)} on {locale.date(day)}"
    </span>
  }
  if not @missed.is_empty() {
    <span class="badge warning">
      <Icon name={icons.gift}/>
      "Still hidden from {names_of(@missed, readership.members)}, though {locale.date(day)} has come"
    </span>
  }
}
