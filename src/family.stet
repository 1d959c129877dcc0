// The relatives who read a keeper's book.
import calls { Edit, Seen }
import email { Email }
import server/backend { Now, Tx, User }
import ../share/look_alikes
import ./access
import ./book { Book, most_relatives, PersonName, Relative }
import ./state { State }

pub data Contact { name: PersonName, email: Email? }
pub data Member { key id: Text, contact: Contact }

fn Contact.new(relative: Relative) -> Contact {
  Contact { name: relative.name, email: relative.email }
}

fn Member.new(relative: Relative) -> Member {
  Member { id: relative.id, contact: Contact(relative) }
}

export query list(user: User, db: State) -> List<Member> {
  access.own_book(db, user).relatives.map(relative => Member(relative))
}

export mutation add(user: User, edit db: State, edit tx: Tx, contact: Contact) -> Text {
  var book = access.own_book(db, user)
  if book.relatives.size >= most_relatives {
    fail calls.invalid("A scrapbook can have up to {most_relatives} relatives.")
  }

  relative = Relative { id: tx.new_id(), name: contact.name, email: contact.email }
  check_contact(db, user, book, relative)
  book.relatives.push(relative)
  db.put_book(user.id, book, tx.now)
  relative.id
}

export mutation update(
  user: User,
  edit db: State,
  now: Now,
  id: Text,
  change: Edit<Contact>,
) -> Contact {
  var book = access.own_book(db, user)
  contact = change.over(Contact(book.relative(id)))
  edited = Relative { id, name: contact.name, email: contact.email }
  check_contact(db, user, book, edited)
  book.relatives = book.relatives.map(relative => if relative.id == id { edited } else { relative })
  db.put_book(user.id, book, now)
  contact
}

export mutation remove(user: User, edit db: State, now: Now, seen: Seen<Member>) {
  var book = access.own_book(db, user)
  relative = book.relative(seen.value.id)
  seen.check_unchanged(Member(relative))
  if book.slots.any(slot => slot.sharing.named_relatives().has(relative.id)) {
    fail calls.invalid(
      "Some of your items name {relative.name}. Untick them there first, or just clear their email to take the book back."
    )
  }

  book.relatives.retain(other => other.id != relative.id)
  db.put_book(user.id, book, now)
}

// She picks readers by name, so two relatives with one name could get each other's secrets.
fn check_contact(db: State, user: User, book: Book, relative: Relative) {
  name_key = look_alikes.key(relative.name)
  if book.relatives.any(
    other => other.id != relative.id and look_alikes.key(other.name) == name_key
  ) {
    fail calls.invalid(
      "You already have a relative of that name. Add an initial to tell them apart.",
      field: "name",
    )
  }

  address = relative.address() else return
  if db.accounts.get(user.id)?.email == address {
    fail calls.invalid("That's your own address. You can already read everything.", field: "email")
  }

  if book.relative_at(address) is some(other) and other.id != relative.id {
    fail calls.invalid(
      "That's {other.name}'s address. Each relative needs their own.",
      field: "email",
    )
  }
}
