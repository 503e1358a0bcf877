test "the letters cover the text" (text: Text) {
  expect split(text).map(letter => text[letter.start..letter.end]).join("") == text
}
