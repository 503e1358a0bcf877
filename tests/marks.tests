// The proofs take a letter's kind as given, so these go through all of Unicode's symbols and
// punctuation.
import furigana { Dictionary, KnownKanji, Segment }
import unicode

fn all_marks() -> List<Text> {
  List
    .filled_by(0x20000, code => u32(code))
    .filter_map(code => Char.of(code))
    .filter(
      char => unicode.is_punctuation_or_symbol(char) or unicode.category(char) == :other_number
    )
    .map(char => "{char}")
}

test "any mark can be given a sound of its own, and a learner can know it" {
  for mark in all_marks() {
    var dictionary = Dictionary()
    dictionary.add(mark, ["まる"])
    dictionary.add("猫", ["ねこ"])
    for known in ["", mark[..]] {
      expect furigana.align("{mark}猫", "まるねこ", dictionary, KnownKanji(known)) == [
        Segment { text: mark, reading: "まる", needs_annotation: known.is_empty() },
        Segment { text: "猫", reading: "ねこ", needs_annotation: true },
      ]
    }
  }
}

test "an entry covers its mark in either width, and as text or as an emoji" {
  (one, other) = each(("!", "！"), ("・", "･"), ("❤", "❤\u{fe0f}"), ("‼\u{fe0e}", "‼\u{fe0f}"))
  (listed, written) = each((one, other), (other, one))
  var dictionary = Dictionary()
  dictionary.add(listed, ["まる"])
  expect furigana.annotate("{written}の", "まるの", dictionary) == "[{written}|まる]の"
}

test "an entry doesn't cover another mark that starts with the same character" {
  (one, other) = each(("🇯🇵", "🇯🇲"), ("👩", "👩\u{200d}🏫"))
  (listed, unlisted) = each((one, other), (other, one))
  var dictionary = Dictionary()
  dictionary.add(listed, ["まる"])
  expect furigana.annotate("{listed}の{unlisted}", "まるの", dictionary)
    == "[{listed}|まる]の{unlisted}"
}

// Returns what becomes of a case whose each * is this mark, with * for the mark again.
fn outcome(mark: Str, phrase: Str, reading: Str, is_listed: Bool) -> Text {
  var dictionary = Dictionary()
  dictionary.add("星", ["ほし"])
  dictionary.add("空", ["そら"])
  if is_listed { dictionary.add(mark, ["まる"]) }
  annotated = furigana.annotate(
    phrase.replace("*", mark),
    reading.replace("*", mark),
    dictionary,
  ) catch error {
    "{error}"
  }

  annotated.replace(mark, "*")
}

test "a mark of ownership is treated like any punctuation, wherever it stands" {
  mark = each("©", "®", "℗", "™", "℠") + each("", "\u{fe0f}")
  is_listed = each(false, true)
  for phrase in "* *星 星* 星*空 *星空 ほし* *ッ星 *ケ星".words() {
    for reading in "ほし ほし* ほしぞら *ぼしぞら まる まるほし まるつぼし *つぼし まるがほし".words() {
      expect outcome(mark, phrase, reading, is_listed) == outcome("・", phrase, reading, is_listed)
    }
  }
}

test "another symbol that's made of letters still needs a sound" {
  symbol = each("℃", "№", "℡", "㎏", "㍿")
  expect furigana.annotate("の{symbol}", "の") fails :mismatch
}

test "a reading can't repeat a mark in one place and leave it out in another" {
  expect furigana.annotate("今日は、1,000円です", "きょうは、せんえんです")
    == "[今日|きょう]は、[1,000円|せんえん]です"
  expect furigana.annotate("今日は，1,000円です", "きょうは，せんえんです") fails :mismatch
}

test "a reading can repeat the mark ○, but not the kanji 〇" {
  (kanji, mark) = ("\u{3007}\u{3007}", "\u{25cb}\u{25cb}")
  expect furigana.annotate("{kanji}さん", "まるまるさん") == "[{kanji}|まるまる]さん"
  expect furigana.annotate("{kanji}さん", "{kanji}さん") fails :stray_character("\u{3007}")
  expect furigana.annotate("{mark}さん", "{mark}さん") == "{mark}さん"
}
