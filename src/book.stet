// A scrapbook as it's saved, and what's always true of one. Mutations check these things first, so
// that they can explain a refusal. A Book that broke one couldn't be made at all.
import calls
import email { Email }
import ../share/cover { Cover }

pub const most_relatives = 60

pub type PersonName = Text
  where not it.is_blank() and it.char_count() <= 60, "Enter a name of up to 60 characters."

// Whoever has confirmed this address reads as this relative. With none, nobody does.
pub data Relative { key id: Text, name: PersonName, email: Email? }

// `zone` is the name of the time zone in which the book's days begin.
pub data Book { cover: Cover, zone: Text, relatives: List<Relative> = [] }
  where are_distinct(relatives.map(relative => relative.id))
    and are_distinct(relatives.filter_map(relative => relative.address()))

fn are_distinct(texts: [Text]) -> Bool { Set.of(texts).size == texts.size }

pub fn Relative.address(self) -> Text? { @email.map(email => "{email}") }

pub fn Book.relative(self, id: Str) -> Relative {
  @relatives.first_where(relative => relative.id == id)
    else fail calls.not_found("That relative has been removed from your book.")
}

pub fn Book.relative_at(self, address: Str) -> Relative? {
  @relatives.first_where(relative => relative.address() == address)
}
