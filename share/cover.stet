// What's on the outside of a scrapbook, which is the same in every edition.
import ./lengths { most_dedication_characters }
import ./titles { Title }

pub type Dedication = Text
  where it.char_count() <= most_dedication_characters, "Keep the dedication to 200 characters."

pub table Cloth | label: Str {
  plum          | "Plum"
  moss          | "Moss"
  navy          | "Navy"
  brick         | "Brick"
}

pub data Cover { title: Title, dedication: Dedication = "", cloth: Cloth = :plum }
