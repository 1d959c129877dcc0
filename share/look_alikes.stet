// Finds names and titles that the keeper would take for one another.
import unicode

// A page draws any run of spaces as one, and pasted text often has marks that it doesn't draw.
pub fn key(text: Str) -> Text {
  drawn = unicode.split_where(text, unicode.is_default_ignorable).join("")
  unicode.name_key(unicode.words(drawn).join(" "))
}
