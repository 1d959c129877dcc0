// Draws an item's words or the dedication. Each paragraph runs in the direction of its first
// letter.

pub view Paragraphs(text: Str) {
  for i, paragraph in split(text) key i { <p dir="auto">{paragraph}</p> }
}

// Blank lines come between paragraphs. Other line breaks are kept, as in a list of ingredients.
fn split(text: Str) -> List<Text> {
  trimmed = text.lines().map(line => line.trim()).join("\n")
  trimmed.split_text("\n\n").filter(it => not it.is_blank()).map(it => Text(it.trim()))
}

expect split("Plums\nEggs\n \n\n\nBake. ") == ["Plums\nEggs", "Bake."]
