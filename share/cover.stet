// What's on the outside of a scrapbook, which is the same in every edition.

// A form shows the message that follows each `where`.
pub type Title = Text
  where not it.is_blank() and it.char_count() <= 80, "Enter a title of up to 80 characters."

pub type Dedication = Text where it.char_count() <= 200, "Keep the dedication to 200 characters."

pub table Cloth | label: Str {
  plum          | "Plum"
  moss          | "Moss"
  navy          | "Navy"
  brick         | "Brick"
}

pub data Cover { title: Title, dedication: Dedication = "", cloth: Cloth = :plum }
