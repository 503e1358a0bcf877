import unicode

fn listed(dictionary: Dictionary, key: Char) -> Text {
  readings_of(dictionary, key).map(sounds => Text.from_chars(sounds)).join(" ")
}

test "readings add up, in either script, and each is kept once" {
  var dictionary = Dictionary()
  dictionary.add("学", ["ガク"])
  dictionary.add("学", ["がく", "まな"])
  expect listed(dictionary, '学') == "がく まな"
  expect listed(dictionary, '校') == ""
}

test "an entry is for one kanji" {
  var dictionary = Dictionary()
  text = each("", "学校", "あ", "。。")
  expect dictionary.add(text, ["がく"]) fails :not_one_kanji(text)
}

test "a bad reading is refused, along with the rest of its entry" {
  var dictionary = Dictionary()
  text = each("", "gaku", "まな.ぶ", "学")
  expect dictionary.add("学", ["がく", text]) fails :not_kana(text)
  expect listed(dictionary, '学') == ""
}

test "each error explains itself" {
  expect "{EntryError.not_one_kanji("学校")}" == `"学校" isn't a single kanji`
  expect "{EntryError.not_kana("gaku")}" == `"gaku" isn't a reading in kana`
}

fn is_accepted(text: Str) -> Bool {
  var dictionary = Dictionary()
  dictionary.add(text, ["まる"]) catch _ { return false }
  true
}

test "an entry isn't for kana, white space or anything else that has no shape of its own" {
  chars = List.filled_by(0x10000, code => u32(code)).filter_map(code => Char.of(code))
  unlistable = chars.filter(
    char => char.is_space()
      or char is 'ぁ'..='ゔ' | 'ァ'..='ヴ' | 'ー' | 'ｦ'..='ﾟ'
      or unicode.category(char) is :control | :format | :nonspacing_mark
  )
  expect Text.from_chars(unlistable.filter(char => is_accepted("{char}"))) == ""
  expect not (is_accepted("\r\n") or is_accepted(" \u{3099}"))
}
