// A chapter, as its keeper has it. It has no readers of its own.

pub type Title = Text
  where not it.is_blank() and it.char_count() <= 80, "Enter a title of up to 80 characters."

pub data Chapter { key id: Text, title: Title }
