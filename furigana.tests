fn plain(text: Str, reading: Str) -> Segment { Segment { text, reading, needs_annotation: false } }
fn ruby(text: Str, reading: Str) -> Segment { Segment { text, reading, needs_annotation: true } }

test align {
  "", ""                 => []
  "すし", "すし"         => [plain("すし", "すし")]
  "食べ物", "たべもの"   => [ruby("食", "た"), plain("べ", "べ"), ruby("物", "もの")]
  "お弁当", "おべんとう" => [plain("お", "お"), ruby("弁当", "べんとう")]
}

test "both sides keep the script that they were given in" {
  expect align("消しゴム", "けしごむ") == [ruby("消", "け"), plain("しゴム", "しごむ")]
  expect align("食べる", "タベル") == [ruby("食", "タ"), plain("べる", "ベル")]
}

test "the reading may repeat the punctuation or leave it out" {
  expect align("雨。", "あめ。") == [ruby("雨", "あめ"), plain("。", "。")]
  expect align("雨。", "あめ") == [ruby("雨", "あめ"), plain("。", "")]
}

test "a reading that isn't the phrase's is refused" {
  expect align("食べる", "のむ") fails :mismatch
  expect align("がっこう", "学校") fails :stray_character("学")
}

test "kana that fit in several places are refused, and the stretch is named" {
  expect align("森の中に物の怪", "もりのなかにもののけ") fails :ambiguous(Stretch {
    text: "物の怪",
    reading: "もののけ",
  })
}

test "each error explains itself" {
  expect "{AlignError.mismatch}" == "the reading doesn't fit the phrase"
  expect "{AlignError.stray_character("g")}" == `the reading has "g", where kana were expected`
  expect "{AlignError.ambiguous(Stretch { text: "物の怪", reading: "もののけ" })}"
    == "the kana in 物の怪 fit もののけ in several ways"
}
