// The words of one item.
import ./titles { Title }

pub table Kind | label: Str {
  story        | "Story"
  recipe       | "Recipe"
  note         | "Note"
}

pub type Caption = Text where it.char_count() <= 80, "Keep this to 80 characters."

pub type Body = Text
  where not it.is_blank() and it.char_count() <= 12_000 and it.count("\n") < 400,
    "Write something, in up to 12,000 characters and 400 lines."

// The caption says when or where, as in "Summer 1958".
pub data Writing { kind: Kind, title: Title, caption: Caption, body: Body }
