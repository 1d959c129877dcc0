// Cuts an item's text into passages. A page only ends between two of those, so it usually ends with
// a line or a sentence.
import unicode

// In characters. A page has room for several of these.
const longest_passage = 200

pub fn split(text: Str) -> List<Text> {
  claim result.flat_map(passage => passage.bytes) == text.bytes

  var passages = List<Text>(), done = 0
  while done < text.size {
    invariant passages.flat_map(passage => passage.bytes) == text.bytes[..done]

    end = done + first_passage_size(text[done..])
    passages.push(text[done..end])
    done = end
  }

  passages
}

// A passage takes the space that follows it, so that no page begins with a blank.
fn first_passage_size(text: Str) -> Size { text.size - text[first_break(text)..].trim_start().size }

// Counting letters is slow, so this doesn't count past the end of the line.
fn first_break(text: Str) -> Size {
  line = if text.find('\n') is some(line_end) { text[..line_end + 1] } else { text }
  start = unicode.first_graphemes(line, longest_passage)
  if start.size == line.size { return line.size }
  if last_sentence_end(start) is some(end) { return end }
  if start.find_last(' ') is some(space) { space + 1 } else { start.size }
}

const sentence_ends: [Str] = [". ", "! ", "? ", ".” ", ".\" ", "。"]

fn last_sentence_end(text: Str) -> Size? {
  sentence_ends
    .filter_map(mark => text.cut_last_text(mark).1.map(rest => text.size - rest.size))
    .max()
}
