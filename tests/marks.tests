// Symbols and punctuation, which are silent unless the dictionary lists them.
import furigana { Dictionary, KnownKanji, Segment, align, annotate }
import unicode
import ./helpers { dictionary_of }

test "the reading may repeat an emoji that has a kanji in it" {
  expect annotate("おめでとう㊗️", "おめでとう㊗️") == "おめでとう㊗️"
  expect annotate("空室🈳", "くうしつ🈳") == "[空室|くうしつ]🈳"
}

test "a reading that repeats the spaces may leave out a mark that stands alone" {
  expect annotate("あ゛ 山", "あ やま") == "あ゛ [山|やま]"
  expect annotate("山(￣▽￣) 川", "やま かわ") == "[山|やま](￣▽￣) [川|かわ]"
}

test "a mark that's in the dictionary keeps its sound off the kanji beside it" {
  dictionary = dictionary_of("○ まる, 〜 から, 月 がつ")
  expect annotate("○月", "まるがつ", dictionary) == "[○|まる][月|がつ]"
  expect annotate("○月", "まるがつ", dictionary, KnownKanji("○")) == "○[月|がつ]"
  expect annotate("3月〜5月", "3がつから5がつ", dictionary) == "3[月|がつ][〜|から]5[月|がつ]"
}

test "a kanji with no known readings doesn't take what a mark leaves" {
  expect annotate("○月", "まるがつ", dictionary_of("○ まる")) == "[○月|まるがつ]"
  expect annotate("3月〜5月", "3がつから5がつ", dictionary_of("〜 から"))
    == "3[月〜|がつから]5[月|がつ]"
}

test "a mark needs a sound just if it has a reading in the dictionary" {
  expect annotate("ね〜", "ね") == "ね〜"
  expect annotate("ね〜", "ね", dictionary_of("〜")) == "ね〜"
  expect annotate("ね〜", "ね", dictionary_of(each("〜 から", "〜 から, 〜"))) fails :mismatch
  expect annotate("ね〜", "ねから") fails :mismatch

  var dictionary = Dictionary()
  expect dictionary.add(" ", ["から"]) fails :not_one_kanji(" ")
}

test "a mark that's read aloud is a sign to the letter after it" {
  dictionary = dictionary_of("○ まる, 星 ほし, 月 げつ")
  expect annotate("○星", "まるぼし", dictionary) == "[○|まる][星|ぼし]"
  expect annotate("○ッ星", "まるつぼし", dictionary) == "[○|まる]ッ[星|ぼし]"
  expect annotate("○ケ月", "まるかげつ", dictionary) == "[○|まる][ケ|か][月|げつ]"
}

test "a mark that the reading repeats is punctuation, listed or not" {
  expect annotate("3月〜5月", "3がつ〜5がつ", dictionary_of("〜 から")) == "3[月|がつ]〜5[月|がつ]"

  dictionary = dictionary_of("星 ほし, 空 そら, " + each("○ まる", "○"))
  expect annotate("○星空", "○ぼしぞら", dictionary) == "○[星空|ぼしぞら]"
  expect annotate("○ッ星", "○つぼし", dictionary) fails :mismatch
  expect annotate("○ケ月", "○かげつ", dictionary) fails :mismatch
}

test "a trademark sign needs no sound" {
  expect annotate("ポケモン™", "ぽけもん") == "ポケモン™"
  expect annotate("東京™", "とうきょう") == "[東京|とうきょう]™"
}

test "a reading can't repeat a mark in one place and leave it out in another" {
  expect annotate("今日は、1,000円です", "きょうは、せんえんです")
    == "[今日|きょう]は、[1,000円|せんえん]です"
  expect annotate("今日は，1,000円です", "きょうは，せんえんです") fails :mismatch
}

test "a reading can repeat the mark ○, but not the kanji 〇" {
  (kanji, mark) = ("\u{3007}\u{3007}", "\u{25cb}\u{25cb}")
  expect annotate("{kanji}さん", "まるまるさん") == "[{kanji}|まるまる]さん"
  expect annotate("{kanji}さん", "{kanji}さん") fails :stray_character("\u{3007}")
  expect annotate("{mark}さん", "{mark}さん") == "{mark}さん"
}

// The proofs take a letter's kind as given, so this has all of Unicode's symbols and punctuation.
fn all_marks() -> List<Text> {
  List
    .filled_by(0x20000, code => u32(code))
    .filter_map(code => Char.of(code))
    .filter(
      char => unicode.is_punctuation_or_symbol(char) or unicode.category(char) == :other_number
    )
    .map(char => "{char}")
}

test "any mark can be given a sound of its own, and a learner can know it" {
  for mark in all_marks() {
    var dictionary = Dictionary()
    dictionary.add(mark, ["まる"])
    dictionary.add("猫", ["ねこ"])
    for known in ["", mark[..]] {
      expect align("{mark}猫", "まるねこ", dictionary, KnownKanji(known)) == [
        Segment { text: mark, reading: "まる", needs_annotation: known.is_empty() },
        Segment { text: "猫", reading: "ねこ", needs_annotation: true },
      ]
    }
  }
}

test "an entry covers its mark in either width, and as text or as an emoji" {
  (one, other) = each(("!", "！"), ("・", "･"), ("❤", "❤\u{fe0f}"), ("‼\u{fe0e}", "‼\u{fe0f}"))
  (listed, written) = each((one, other), (other, one))
  var dictionary = Dictionary()
  dictionary.add(listed, ["まる"])
  expect annotate("{written}の", "まるの", dictionary) == "[{written}|まる]の"
}

test "an entry doesn't cover another mark that starts with the same character" {
  (one, other) = each(("🇯🇵", "🇯🇲"), ("👩", "👩\u{200d}🏫"))
  (listed, unlisted) = each((one, other), (other, one))
  var dictionary = Dictionary()
  dictionary.add(listed, ["まる"])
  expect annotate("{listed}の{unlisted}", "まるの", dictionary) == "[{listed}|まる]の{unlisted}"
}

// Returns what becomes of a case whose each * is this mark, with * for the mark again.
fn outcome(mark: Str, phrase: Str, reading: Str, is_listed: Bool) -> Text {
  var dictionary = Dictionary()
  dictionary.add("星", ["ほし"])
  dictionary.add("空", ["そら"])
  if is_listed { dictionary.add(mark, ["まる"]) }
  annotated = annotate(
    phrase.replace("*", mark),
    reading.replace("*", mark),
    dictionary,
  ) catch error {
    "{error}"
  }

  annotated.replace(mark, "*")
}

test "a mark of ownership is treated like any punctuation, wherever it stands" {
  mark = each("©", "®", "℗", "™", "℠") + each("", "\u{fe0f}")
  is_listed = each(false, true)
  for phrase in "* *星 星* 星*空 *星空 ほし* *ッ星 *ケ星".words() {
    for reading in "ほし ほし* ほしぞら *ぼしぞら まる まるほし まるつぼし *つぼし まるがほし".words() {
      expect outcome(mark, phrase, reading, is_listed) == outcome("・", phrase, reading, is_listed)
    }
  }
}

test "a symbol that's made of letters needs a sound, unless it's a mark of ownership" {
  symbol = each("℃", "№", "℡", "㎏", "㍿")
  expect annotate("の{symbol}", "の") fails :mismatch
}
