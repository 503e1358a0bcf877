// Tries the rules on awkward text: marks that combine, brackets, other scripts and emoji.
import furigana { Dictionary, KnownKanji }

// Each piece of a phrase, with a reading that fits it.
const pieces: List<(Text, Text)> = [
  ("山", "やま"),
  ("山", "ザン"),
  ("𠮷", "よし"),
  ("葛\u{e0100}", "くず"),
  ("\u{fa19}", "かみ"),
  ("々", "やま"),
  ("ヶ", "が"),
  ("の", "の"),
  ("ま", "マ"),
  ("ｶﾞ", "が"),
  ("か\u{3099}", "ｶﾞ"),
  ("ー", "ー"),
  ("7", "なな"),
  ("山ッ", "やまつ"),
  ("○ｯ", "まるッ"),
  ("○", "まる"),
  ("™", ""),
  ("Ｘ", "X"),
  ("㌔", "きろ"),
  ("、", "、"),
  ("・", ""),
  (" ", ""),
  ("\r\n", "\r\n"),
  ("[", "["),
  ("|", ""),
  ("]", ""),
  ("\\", "\\"),
  ("👩\u{200d}🏫", ""),
]

fn is_phonetic(char: Char) -> Bool { "のまかッｯｶﾞー\u{3099}".char_list().has(char) }
fn is_new_kanji(char: Char) -> Bool { char is '山' | '𠮷' | '\u{fa19}' }

test "a phrase is never refused its own reading, and the rules hold" (picks: List<u8>) {
  // A long search makes phrases of thousands of letters, which fit in very many ways.
  set_time_limit(120s)

  chosen = picks.map(pick => pieces[Int(pick) % pieces.size])
  phrase = chosen.map(piece => piece.0).join("")
  reading = chosen.map(piece => piece.1).join("")
  known = KnownKanji("葛")
  var dictionary = Dictionary()
  dictionary.add("山", ["やま", "さん"])
  dictionary.add("葛", ["くず"])
  dictionary.add("○", ["まる"])

  segments = furigana.align(phrase, reading, dictionary, known, :share)
  expect segments.map(segment => segment.text).join("") == phrase
  expect segments.map(segment => segment.reading).join("") == reading
  expect furigana.strip(furigana.annotate(phrase, reading, dictionary, known, :share)) == phrase
  for segment in segments {
    if segment.text.char_list().any(is_new_kanji) {
      expect segment.needs_annotation and not segment.reading.is_empty()
    }
  }

  strict = furigana.align(phrase, reading, dictionary, known) catch :ambiguous(_) { return }
  expect strict == segments
  for segment in strict {
    if segment.text.char_list().any(is_phonetic) { expect not segment.needs_annotation }
  }
}

test "any two texts are aligned or refused" (phrase: Text, reading: Text) {
  segments = furigana.align(phrase, reading) catch _ { return }
  expect segments.map(segment => segment.text).join("") == phrase
}

test "a reading of itself needs no annotation" (text: Text) {
  segments = furigana.align(text, text) catch :stray_character(_) { return }
  expect segments.all(segment => not segment.needs_annotation)
}
