fn kinds(text: Str) -> List<Kind> { split(text).map(letter => letter.kind) }
fn keys(text: Str) -> Text { Text.from_chars(split(text).map(letter => letter.key)) }

test "each letter has its kind" {
  expect kinds("あんゔァヴヷーｶﾞｰ").all(kind => kind == :kana)
  expect kinds("漢𠮷々〇〆ヶヵ").all(kind => kind == :kanji)
  expect kinds("3３AＡα%％¥℃㌔①ゞ\u{e000}").all(kind => kind == :sign)
  expect kinds("、。「」・…〜☆😀 　\n[|]").all(kind => kind == :punctuation)
}

test keys {
  "人々、々"    => "人人、々"
  "カタカナ"    => "かたかな"
  "ｶﾞｯｺｰ"       => "がっこー"
  "か\u{3099}"  => "が"
  "葛\u{e0100}" => "葛"
  "\u{fa19}"    => "神"
  "３Ａ！"      => "3A!"
  "㌔…"         => "㌔…"
}

test "the letters cover the text" (text: Text) {
  expect split(text).map(letter => text[letter.start..letter.end]).join("") == text
}
