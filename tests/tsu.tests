// Examples of a ッ that may be read つ.
import furigana { Stretch, align, annotate }
import ./helpers { dictionary_of, plain, ruby }

test "a ッ that's read つ doesn't take a っ from elsewhere in the reading" {
  phrase = "三ッ沢小学校"
  reading = "みつざわしょうがっこう"
  expect annotate(phrase, reading, dictionary_of("三 み, 沢 さわ, 小 しょう, 学 がく, 校 こう"))
    == "[三|み]ッ[沢|ざわ][小|しょう][学|がっ][校|こう]"
  expect annotate(phrase, reading) fails :ambiguous(Stretch { text: phrase, reading })
  expect annotate(phrase, reading, if_ambiguous: :share) == "[{phrase}|{reading}]"
}

test "each ッ after a kanji or a sign may be read つ or っ" {
  tsu = each("ッ", "ｯ")
  expect annotate("四{tsu}谷の江戸{tsu}子", "よつやのえどっこ")
    == "[四|よ]{tsu}[谷|や]の[江戸|えど]{tsu}[子|こ]"
  expect annotate("3{tsu}星", "3つぼし") == "3{tsu}[星|ぼし]"

  sound = each("つ", "ツ", "ﾂ", "っ", "ッ", "ｯ")
  expect align("四{tsu}谷", "よ{sound}や")
    == [ruby("四", "よ"), plain(tsu, sound), ruby("谷", "や")]
  expect align("3{tsu}", "3{sound}") == [plain("3{tsu}", "3{sound}")]
}

test "no kana but a ッ after a kanji or a sign matches a second sound" {
  expect annotate("マッチ", "まつち") fails :mismatch
  expect annotate("待った", "まつた") fails :mismatch
  expect annotate("ッ", "つ") fails :mismatch
  expect annotate("あッ", "あつ") fails :mismatch
  expect annotate("四・ッ谷", "よつや") fails :mismatch
  expect annotate("四ッッ谷", "よつつや") fails :mismatch
  expect annotate("四ッ谷", "よづや") fails :mismatch
  expect annotate("四ツ谷", "よっや") fails :mismatch
  expect annotate("三カ日", "さんがにち") fails :mismatch
}
