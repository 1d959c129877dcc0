test "each line is a passage, along with the blank lines after it" {
  expect split("6 plums\n2 eggs\n\n\nBake.") == ["6 plums\n", "2 eggs\n\n\n", "Bake."]
  expect split("").is_empty()
}

test "a long paragraph is cut after a sentence, or else a word, or else a character" {
  sentence = "{"word ".repeat(25)}end. "
  expect split(sentence.repeat(2)) == [copy sentence, sentence]
  expect split("abcdef ".repeat(30)).map(it => it.size) == [196, 14]
  expect split("e\u{301}".repeat(201)) == ["e\u{301}".repeat(200), "e\u{301}"]
}

test "any text is cut without loss" (text: Text, times: u8) {
  long = text.repeat(times)
  expect split(long).join("") == long
}
