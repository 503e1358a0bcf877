// The proofs take a letter's kind as given, so these go through all of Unicode's symbols and
// punctuation.
import furigana { Dictionary, KnownKanji, Segment }
import unicode

fn all_marks() -> List<Text> {
  List
    .filled_by(0x20000, code => u32(code))
    .filter_map(code => Char.of(code))
    .filter(
      char => unicode.is_punctuation_or_symbol(char) or unicode.category(char) == :other_number
    )
    .filter(char => char is not '㋐'..='㋾' | '🈂' | '🈓')  // These count as the kana inside them.
    .map(char => "{char}")
}

test "any mark can be given a sound of its own, and a learner can know it" {
  for mark in all_marks() {
    var dictionary = Dictionary()
    dictionary.add(mark, ["まる"])
    dictionary.add("猫", ["ねこ"])
    for known in ["", mark[..]] {
      expect furigana.align("{mark}猫", "まるねこ", dictionary, KnownKanji(known)) == [
        Segment { text: mark, reading: "まる", needs_annotation: known.is_empty() },
        Segment { text: "猫", reading: "ねこ", needs_annotation: true },
      ]
    }
  }
}

test "an entry covers its mark in either width, and as text or as an emoji" {
  (one, other) = each(("!", "！"), ("・", "･"), ("❤", "❤\u{fe0f}"), ("‼\u{fe0e}", "‼\u{fe0f}"))
  (listed, written) = each((one, other), (other, one))
  var dictionary = Dictionary()
  dictionary.add(listed, ["まる"])
  expect furigana.annotate("{written}の", "まるの", dictionary) == "[{written}|まる]の"
}

test "an entry doesn't cover another mark that starts with the same character" {
  (one, other) = each(("🇯🇵", "🇯🇲"), ("👩", "👩\u{200d}🏫"))
  (listed, unlisted) = each((one, other), (other, one))
  var dictionary = Dictionary()
  dictionary.add(listed, ["まる"])
  expect furigana.annotate("{listed}の{unlisted}", "まるの", dictionary)
    == "[{listed}|まる]の{unlisted}"
}
