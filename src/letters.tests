test "the letters cover the text" (text: Text) {
  expect split(text).map(letter => text[letter.start..letter.end]).join("") == text
}

fn spellings(text: Str) -> List<Text> {
  split(text).map(letter => "{text[letter.start..letter.end]}")
}

test "a mark combines with a space, unless that's part of an indent" {
  expect spellings("あ ﾟﾟ") == ["あ", " ﾟﾟ"]
  expect spellings("  ﾟﾟ") == [" ", " ", "ﾟﾟ"]
  expect spellings("あ\n\u{3000}ﾟ") == ["あ", "\n", "\u{3000}", "ﾟ"]
}

test "CR and LF are one letter if only spaces come between them" {
  expect spellings("\r\n\r \u{3000}\n") == ["\r\n", "\r \u{3000}\n"]
  expect spellings("\r \r\n \n") == ["\r", " ", "\r\n", " ", "\n"]
  expect spellings("\r ﾟ\n") == ["\r", " ", "ﾟ", "\n"]
}
