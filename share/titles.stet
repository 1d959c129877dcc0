// The title of a book, a chapter or an item.
import ./lengths { most_title_characters }

// A form shows the message that follows a `where`.
pub type Title = Text
  where not it.is_blank() and it.char_count() <= most_title_characters,
    "Enter a title of up to 80 characters."
