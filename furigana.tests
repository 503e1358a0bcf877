fn plain(text: Str, reading: Str) -> Segment { Segment { text, reading, needs_annotation: false } }
fn ruby(text: Str, reading: Str) -> Segment { Segment { text, reading, needs_annotation: true } }

test align {
  "", ""                 => []
  "すし", "すし"         => [plain("すし", "すし")]
  "食べ物", "たべもの"   => [ruby("食", "た"), plain("べ", "べ"), ruby("物", "もの")]
  "お弁当", "おべんとう" => [plain("お", "お"), ruby("弁当", "べんとう")]
}

test "both sides keep the script that they were given in" {
  expect align("消しゴム", "けしごむ") == [ruby("消", "け"), plain("しゴム", "しごむ")]
  expect align("食べる", "タベル") == [ruby("食", "タ"), plain("べる", "ベル")]
}

test "the reading may repeat the punctuation or leave it out" {
  expect align("雨。", "あめ。") == [ruby("雨", "あめ"), plain("。", "。")]
  expect align("雨。", "あめ") == [ruby("雨", "あめ"), plain("。", "")]
}

test "a reading that isn't the phrase's is refused" {
  expect align("食べる", "のむ") fails :mismatch
  expect align("がっこう", "学校") fails :stray_character("学")
}

test "kana that fit in several places are refused, and the stretch is named" {
  expect align("森の中に物の怪", "もりのなかにもののけ") fails :ambiguous(Stretch {
    text: "物の怪",
    reading: "もののけ",
  })
}

test "each error explains itself" {
  expect "{AlignError.mismatch}" == "the reading doesn't fit the phrase"
  expect "{AlignError.stray_character("g")}" == `the reading has "g", where kana were expected`
  expect "{AlignError.ambiguous(Stretch { text: "物の怪", reading: "もののけ" })}"
    == "the kana in 物の怪 fit もののけ in several ways"
}

test annotate {
  "食べ物", "たべもの"                 => "[食|た]べ[物|もの]"
  "今日は、晴れ。", "きょうは、はれ。" => "[今日|きょう]は、[晴|は]れ。"
  "今日は、晴れ。", "きょうははれ"     => "[今日|きょう]は、[晴|は]れ。"
  "山田 太郎", "やまだたろう"          => "[山田 太郎|やまだたろう]"
  "Tシャツ", "ティーシャツ"            => "[T|ティー]シャツ"
  "3月", "さんがつ"                    => "[3月|さんがつ]"
  "３月", "3がつ"                      => "３[月|がつ]"
  "一ヶ月", "いっかげつ"               => "[一ヶ月|いっかげつ]"
  "いすゞ", "いすず"                   => "いす[ゞ|ず]"
  "消しｺﾞﾑ", "けしごむ"                => "[消|け]しｺﾞﾑ"
  "泳き\u{3099}", "およぎ"             => "[泳|およ]き\u{3099}"
  "葛\u{e0100}の", "くずの"            => "[葛\u{e0100}|くず]の"
}

test "a phrase's own brackets survive" {
  annotated = annotate(`[山|やま]\`, "やまやま")
  expect annotated == `\[[山|やま]\|やま\]\\`
  expect strip(annotated) == `[山|やま]\`
}
