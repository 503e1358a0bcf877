// Tries the rules on awkward text: marks that combine, brackets, other scripts and emoji.
import furigana { Dictionary, KnownKanji, Segment }
import random

// Each piece of a phrase, with a reading that fits it.
const pieces: List<(Text, Text)> = [
  ("山", "やま"),
  ("山", "ザン"),
  ("𠮷", "よし"),
  ("葛\u{e0100}", "くず"),
  ("\u{fa19}", "かみ"),
  ("々", "やま"),
  ("ヶ", "が"),
  ("の", "の"),
  ("ま", "マ"),
  ("ｶﾞ", "が"),
  ("か\u{3099}", "ｶﾞ"),
  ("ー", "ー"),
  ("7", "なな"),
  ("山ッ", "やまつ"),
  ("○ｯ", "まるッ"),
  ("○", "まる"),
  ("™", ""),
  ("Ｘ", "X"),
  ("㌔", "きろ"),
  ("、", "、"),
  ("・", ""),
  ("。", ""),
  ("｣", ""),
  ("\n", ""),
  (" ", ""),
  ("\r\n", "\r\n"),
  ("[", "["),
  ("|", ""),
  ("]", ""),
  ("\\", "\\"),
  ("👩\u{200d}🏫", ""),
]

fn is_phonetic(char: Char) -> Bool { "のまかッｯｶﾞー\u{3099}".char_list().has(char) }
fn is_break(char: Char) -> Bool { char is '。' | '｣' | '\n' }
fn is_new_kanji(char: Char) -> Bool { char is '山' | '𠮷' | '\u{fa19}' }

fn a_few_entries() -> Dictionary {
  var dictionary = Dictionary()
  dictionary.add("山", ["やま", "さん"])
  dictionary.add("葛", ["くず"])
  dictionary.add("○", ["まる"])
  dictionary
}

test "a phrase is never refused its own reading, and the rules hold" (picks: List<u8>) {
  // A long search makes phrases of thousands of letters, which fit in very many ways.
  set_time_limit(120s)

  chosen = picks.map(pick => pieces[Int(pick) % pieces.size])
  phrase = chosen.map(piece => piece.0).join("")
  reading = chosen.map(piece => piece.1).join("")
  known = KnownKanji("葛")
  dictionary = a_few_entries()

  segments = furigana.align(phrase, reading, dictionary, known, :share)
  expect segments.map(segment => segment.text).join("") == phrase
  expect segments.map(segment => segment.reading).join("") == reading
  expect furigana.strip(furigana.annotate(phrase, reading, dictionary, known, :share)) == phrase
  for segment in segments {
    if segment.text.char_list().any(is_new_kanji) {
      expect segment.needs_annotation and not segment.reading.is_empty()
    }
  }

  strict = furigana.align(phrase, reading, dictionary, known) catch :ambiguous(_) { return }
  expect strict == segments
  for segment in strict {
    if segment.text.char_list().any(is_phonetic) { expect not segment.needs_annotation }
    if segment.text.char_list().any(is_break) { expect not segment.needs_annotation }
  }
}

const spaces: List<Text> = [" ", "\u{3000}", "\u{a0}", "\u{2009}"]

// Spaces may come anywhere, even inside a letter that's made of several characters.
fn with_spaces(reading: Str, edit rng: random.Rng) -> Text {
  var parts = reading.char_list().map(char => "{char}")
  for _ in 0..=rng.below(8) {
    parts.insert(rng.below(parts.size + 1), spaces[rng.below(spaces.size)])
  }

  parts.join("")
}

// Leaves out the segments that had nothing else.
fn without_spaces(segments: [Segment]) -> List<Segment> {
  var bare = copy segments
  for edit segment in bare {
    for space in spaces { segment.reading = segment.reading.replace(space, "") }
  }

  bare.filter(segment => not (segment.text.is_empty() and segment.reading.is_empty()))
}

test "a reading's spaces change no annotation and no refusal, and the segments spell them" (
  seed: u32,
) {
  var rng = random.new(seed)
  choices = pieces.filter(piece => piece.0 != " ")
  (dictionary, known) = (a_few_entries(), KnownKanji("葛"))
  for _ in 0..20 {
    chosen = List.filled_by(rng.below(12), _ => choices[rng.below(choices.size)])
    phrase = chosen.map(piece => piece.0).join("")

    // Now and then a piece isn't read, so that the reading may be refused.
    reading = chosen.filter(_ => rng.below(16) > 0).map(piece => piece.1).join("")
    spaced = with_spaces(reading, edit rng)
    if_ambiguous: furigana.IfAmbiguous = if rng.below(2) == 0 { :refuse } else { :share }
    expected = furigana.align(phrase, reading, dictionary, known, if_ambiguous) catch error {
      expect furigana.align(phrase, spaced, dictionary, known, if_ambiguous) fails error
      continue
    }

    segments = furigana.align(phrase, spaced, dictionary, known, if_ambiguous)
    expect without_spaces(segments) == expected
    expect segments.map(segment => segment.reading).join("") == spaced
    for segment in segments.filter(segment => segment.needs_annotation) {
      expect not spaces.any(
        gap => segment.reading.starts_with(gap) or segment.reading.ends_with(gap)
      )
    }

    expect furigana.annotate(phrase, spaced, dictionary, known, if_ambiguous)
      == furigana.annotate(phrase, reading, dictionary, known, if_ambiguous)
  }
}

fn some_spaces(edit rng: random.Rng) -> Text {
  List.filled_by(rng.below(3), _ => spaces[rng.below(spaces.size)]).join("")
}

// Each annotation's text and reading, without spaces, or none if the phrase is refused.
fn annotations(phrase: Str, reading: Str, if_ambiguous: furigana.IfAmbiguous) -> List<Segment>? {
  segments = furigana.align(
    phrase,
    reading,
    a_few_entries(),
    KnownKanji("葛"),
    if_ambiguous,
  ) catch _ {
    return none
  }

  var annotated = without_spaces(segments.filter(segment => segment.needs_annotation))
  for edit segment in annotated {
    for space in spaces { segment.text = segment.text.replace(space, "") }
  }

  annotated
}

// These depend on what's before them, or would combine with a space.
const awkward_starts: List<(Text, Text)> = [
  ("ケ", "け"),
  ("ッ", "っ"),
  ("ﾟ", "ﾟ"),
  ("\u{3099}", ""),
  ("\u{e33}", "あむ"),
  ("🏻", "🏻"),
]

test "spaces at the ends of a phrase's lines change no annotation and no refusal" (seed: u32) {
  var rng = random.new(seed)
  choices = pieces.filter(piece => piece.0 is not " " | "\n" | "\r\n") + awkward_starts
  for _ in 0..20 {
    line_break = ["\n", "\r\n", "\u{2029}"][rng.below(3)]
    var lines = List<Text>(), readings = List<Text>()
    for _ in 0..=rng.below(3) {
      chosen = List.filled_by(rng.below(5), _ => choices[rng.below(choices.size)])
      lines.push(chosen.map(piece => piece.0).join(""))
      readings.push(chosen.filter(_ => rng.below(32) > 0).map(piece => piece.1).join(""))
    }

    indented = lines.map(line => some_spaces(edit rng) + line + some_spaces(edit rng))
    bare = readings.join(if rng.below(2) == 0 { line_break } else { "" })
    for reading in [bare, with_spaces(bare, edit rng)] {
      if_ambiguous: furigana.IfAmbiguous = if rng.below(2) == 0 { :refuse } else { :share }
      expect annotations(indented.join(line_break), reading, if_ambiguous)
        == annotations(lines.join(line_break), reading, if_ambiguous)
    }
  }
}

test "any two texts are aligned or refused" (phrase: Text, reading: Text) {
  segments = furigana.align(phrase, reading) catch _ { return }
  expect segments.map(segment => segment.text).join("") == phrase
}

test "a reading of itself needs no annotation" (text: Text) {
  segments = furigana.align(text, text) catch :stray_character(_) { return }
  expect segments.all(segment => not segment.needs_annotation)
}

test "any mix of spaces, line breaks and what combines with them can be read as itself" (
  picks: List<u8>,
) {
  choices = [" ", "\u{3000}", "\r", "\n", "ﾟ", "\u{200d}", "\u{600}", "あ"]
  text = picks.map(pick => choices[Int(pick) % choices.size]).join("")
  expect furigana.annotate(text, text) == text
}
