// What the tests share.
import furigana { Dictionary, KnownKanji, Segment }

pub fn plain(text: Str, reading: Str) -> Segment {
  Segment { text, reading, needs_annotation: false }
}

pub fn ruby(text: Str, reading: Str) -> Segment {
  Segment { text, reading, needs_annotation: true }
}

// Entries have commas between them, and each is followed by its readings, as in
// "学 がく まな, 校 こう".
pub fn dictionary_of(entries: Str) -> Dictionary {
  var dictionary = Dictionary()
  for entry in entries.split(',') {
    if entry.is_blank() { continue }
    words = entry.words().map(word => "{word}")
    dictionary.add(words[0], words[1..]) catch _ { panic("a bad entry") }
  }

  dictionary
}

const common_kanji = """
  一 イチ イツ ひと,
  今 コン キン いま,
  日 ニチ ジツ ひ か,
  山 サン やま,
  田 デン た,
  太 タイ タ ふと,
  郎 ロウ,
  弁 ベン,
  当 トウ あ,
  関 カン せき,
  霞 カ かすみ,
  葛 カツ くず,
  粉 フン こ こな,
  学 ガク まな,
  校 コウ,
  人 ジン ニン ひと,
  出 シュツ で だ,
  発 ハツ ホツ,
  反 ハン タン,
  応 オウ,
  月 ゲツ ガツ つき,
  """

pub fn with_common_kanji(phrase: Str, reading: Str, known: Str = "") -> Text {
  furigana.annotate(phrase, reading, dictionary_of(common_kanji), KnownKanji(known))
}
