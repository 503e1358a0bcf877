import ./tests/helpers { dictionary_of, plain, ruby, with_common_kanji }

test align {
  "", ""                 => []
  "すし", "すし"         => [plain("すし", "すし")]
  "食べ物", "たべもの"   => [ruby("食", "た"), plain("べ", "べ"), ruby("物", "もの")]
  "お弁当", "おべんとう" => [plain("お", "お"), ruby("弁当", "べんとう")]
}

test "the phrase and the reading each keep the script that they were given in" {
  expect align("消しゴム", "けしごむ") == [ruby("消", "け"), plain("しゴム", "しごむ")]
  expect align("食べる", "タベル") == [ruby("食", "タ"), plain("べる", "ベル")]
}

test "the reading may repeat the punctuation or leave it out" {
  expect align("雨。", "あめ。") == [ruby("雨", "あめ"), plain("。", "。")]
  expect align("雨。", "あめ") == [ruby("雨", "あめ"), plain("。", "")]
}

test "a reading that isn't the phrase's is refused" {
  expect align("食べる", "のむ") fails :mismatch
  expect align("がっこう", "学校") fails :stray_character("学")
}

test "kana that fit in several places are refused, and the stretch is named" {
  expect align("森の中に物の怪", "もりのなかにもののけ") fails :ambiguous(Stretch {
    text: "物の怪",
    reading: "もののけ",
  })
}

test "each AlignError explains itself" {
  expect "{AlignError.mismatch}" == "the reading doesn't fit the phrase"
  expect "{AlignError.stray_character("g")}" == `the reading has "g", where kana were expected`
  expect "{AlignError.ambiguous(Stretch { text: "物の怪", reading: "もののけ" })}"
    == "the kana in 物の怪 fit もののけ in several ways"
}

test annotate {
  "食べ物", "たべもの"                 => "[食|た]べ[物|もの]"
  "今日は、晴れ。", "きょうは、はれ。" => "[今日|きょう]は、[晴|は]れ。"
  "今日は、晴れ。", "きょうははれ"     => "[今日|きょう]は、[晴|は]れ。"
  "山田 太郎", "やまだたろう"          => "[山田 太郎|やまだたろう]"
  "Tシャツ", "ティーシャツ"            => "[T|ティー]シャツ"
  "3月", "さんがつ"                    => "[3月|さんがつ]"
  "３月", "3がつ"                      => "３[月|がつ]"
  "一ヶ月", "いっかげつ"               => "[一ヶ月|いっかげつ]"
  "いすゞ", "いすず"                   => "いす[ゞ|ず]"
  "消しｺﾞﾑ", "けしごむ"                => "[消|け]しｺﾞﾑ"
  "泳き\u{3099}", "およぎ"             => "[泳|およ]き\u{3099}"
  "葛\u{e0100}の", "くずの"            => "[葛\u{e0100}|くず]の"
}

test "a phrase's own brackets survive" {
  annotated = annotate(`[山|やま]\`, "やまやま")
  expect annotated == `\[[山|やま]\|やま\]\\`
  expect strip(annotated) == `[山|やま]\`
}

test "known readings divide a run" {
  expect with_common_kanji("お弁当", "おべんとう") == "お[弁|べん][当|とう]"
  expect with_common_kanji("弁当", "ﾍﾞﾝﾄｳ") == "[弁|ﾍﾞﾝ][当|ﾄｳ]"
  expect with_common_kanji("山々", "やまやま") == "[山|やま][々|やま]"
  expect with_common_kanji("霞ヶ関", "かすみがせき") == "[霞|かすみ][ヶ|が][関|せき]"
  expect with_common_kanji("葛\u{e0100}粉", "くずこ") == "[葛\u{e0100}|くず][粉|こ]"
  expect with_common_kanji("山・太郎", "やまたろう") == "[山|やま]・[太|た][郎|ろう]"
}

test "a run that can't be divided shares one annotation, and its neighbors needn't" {
  expect with_common_kanji("今日の弁当", "きょうのべんとう") == "[今日|きょう]の[弁|べん][当|とう]"
}

test "sounds may change inside a compound" {
  expect with_common_kanji("学校", "がっこう") == "[学|がっ][校|こう]"
  expect with_common_kanji("人々", "ひとびと") == "[人|ひと][々|びと]"
  expect with_common_kanji("出発", "しゅっぱつ") == "[出|しゅっ][発|ぱつ]"
  expect with_common_kanji("反応", "はんのう") == "[反|はん][応|のう]"
  expect with_common_kanji("一ヶ月", "いっかげつ") == "[一|いっ][ヶ|か][月|げつ]"
}

test "known readings settle where the kana stand" {
  expect annotate("好き嫌い", "すききらい") fails :ambiguous(_)
  expect annotate("好き嫌い", "すききらい", dictionary_of("嫌 きら いや")) == "[好|す]き[嫌|きら]い"
}

test "part of a dictionary can put the kana in the wrong place, and the rest of it corrects that" {
  (phrase, reading) = ("話し仕事", "はなししごと")
  expect annotate(phrase, reading) fails :ambiguous(Stretch { text: phrase, reading })

  // This is wrong, and the README gives it as a limit.
  expect annotate(phrase, reading, dictionary_of("話 はなし")) == "[話|はなし]し[仕事|ごと]"
  expect annotate(phrase, reading, dictionary_of("話 はなし はな, 仕 し, 事 こと"))
    == "[話|はな]し[仕|し][事|ごと]"
}

test "a long vowel has to be spelled as the dictionary or the phrase spells it" {
  dictionary = dictionary_of("東 とう, 京 きょう")
  expect annotate("東京", "トウキョウ", dictionary) == "[東|トウ][京|キョウ]"
  expect annotate("東京", "トーキョー", dictionary) == "[東京|トーキョー]"
  expect annotate("コーヒー", "こうひい") fails :mismatch
}

test "a kanji that the learner knows gets no annotation" {
  expect with_common_kanji("学校", "がっこう", "学") == "学[校|こう]"
  expect with_common_kanji("学校", "がっこう", "校学") == "学校"
  expect with_common_kanji("人々", "ひとびと", "人") == "人々"
  expect with_common_kanji("葛\u{e0100}粉", "くずこ", "葛") == "葛\u{e0100}[粉|こ]"
}

test "a shared annotation stays until the learner knows all that's under it" {
  expect with_common_kanji("今日", "きょう", "日") == "[今日|きょう]"
  expect with_common_kanji("今日", "きょう", "今日") == "今日"
  expect with_common_kanji("3月", "さんがつ", "月") == "[3月|さんがつ]"
  expect with_common_kanji("３月", "さんがつ", "月0123456789") == "３月"
}

test "a known kanji's segment still has its reading" {
  expect align("山の", "やまの", known: KnownKanji("山"))
    == [plain("山", "やま"), plain("の", "の")]
}

test "on request, an ambiguous stretch shares one annotation" {
  expect annotate("森の中に物の怪", "もりのなかにもののけ", if_ambiguous: :share)
    == "[森|もり]の[中|なか]に[物の怪|もののけ]"
  expect annotate("物の怪", "もののけ", known: KnownKanji("物怪"), if_ambiguous: :share) == "物の怪"
  expect annotate("食べる", "のむ", if_ambiguous: :share) fails :mismatch
}

test "a kanji can't be its own reading, even behind a mark that makes it look like a sign" {
  expect annotate("山", "山\u{e33}") fails :mismatch
}
