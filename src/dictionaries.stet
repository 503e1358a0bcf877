// Holds the known readings of single kanji, signs and marks.
import unicode
import ./letters { Letter, small_ke, undecided_ke }

// `marks` has the spelling of each punctuation mark that has a reading.
pub type Dictionary { readings: Map<Char, List<List<Char>>>, marks: Set<Text> = Set() }
  claim every _, known in @readings {
    every sounds in known { sounds.size > 0 }
  }

pub type EntryError =
  // An entry is for one kanji, one sign such as a digit, or one symbol or punctuation mark.
  | not_one_kanji(Text)
  // A reading is one or more kana, and nothing else.
  | not_kana(Text)

EntryError is Shown {
  fn text(self) -> Text {
    match self {
      :not_one_kanji(text) => "\"{text}\" isn't a single kanji"
      :not_kana(text) => "\"{text}\" isn't a reading in kana"
    }
  }
}

pub const small_ke_sounds: List<Char> = ['か', 'が', 'こ']

// A new dictionary knows only the small ヵ and ヶ, which lists of kanji leave out, and the ケ that
// may stand for ヶ.
pub fn Dictionary.new() -> Dictionary {
  counter: List<List<Char>> = small_ke_sounds.map(sound => [sound])
  Dictionary {
    readings: Map.of_pairs([
      ('ゕ', counter),
      (small_ke, counter),
      (undecided_ke, counter + [['け']]),
    ]),
  }
}

// Adds to a kanji's readings, which may be in hiragana or katakana. If it fails, it adds none.
pub fn Dictionary.add(edit self, kanji: Str, readings: [Text]) fails EntryError {
  claim succeeds
    == (letter_of(kanji) is not none and every text in readings { sounds_of(text) is not none })

  // The kanji gains just these readings, and no kanji loses any.
  claim every owner: Char {
    every listed: List<Char> {
      is_added = succeeds
        and letter_of(kanji)?.key == owner
        and any text in readings { sounds_of(text) == listed }
      readings_of(self, owner).has(listed) == (is_added or readings_of(old self, owner).has(listed))
    }
  }

  // A mark is listed once it's been given a reading, and not before.
  claim every mark: Text {
    is_added = succeeds
      and readings.size > 0
      and letter_of(kanji)?.kind == :punctuation
      and spelling_of(kanji) == mark
    @marks.has(mark) == (is_added or (old @marks).has(mark))
  }

  letter = letter_of(kanji) else fail :not_one_kanji(kanji)
  var checked = List<List<Char>>()
  for at, reading in readings {
    invariant checked.size == at
      and every done, sounds in checked { sounds_of(readings[done]) == sounds }
    invariant every sounds in checked { sounds.size > 0 }

    checked.push(sounds_of(reading) else fail :not_kana(reading))
  }

  add_new(edit @readings.get_or_insert(letter.key, []), checked)
  if letter.kind == :punctuation and not readings.is_empty() { @marks.add(spelling_of(kanji)) }
}

fn add_new(edit known: List<List<Char>>, more: [List<Char>]) {
  claim every listed: List<Char> {
    known.has(listed) == ((old known).has(listed) or more.has(listed))
  }

  for at, sounds in more {
    invariant every listed: List<Char> {
      known.has(listed) == ((old known).has(listed) or more[..at].has(listed))
    }

    known.push_unique(sounds)
  }
}

fn letter_of(kanji: Str) -> Letter? {
  [letter] = letters.split(kanji) else return none
  match letter.kind {
    :kanji | :sign => letter
    :punctuation if has_shape(letter.key) => letter
    :punctuation | :kana => none
  }
}

fn has_shape(key: Char) -> Bool {
  not key.is_space() and unicode.category(key) is not :control | :format | :nonspacing_mark
}

// A key can't say whether a mark is listed, since 🇯🇵 and 🇯🇲 share one. This tells those apart, and
// still ignores a mark's width and whether it's drawn as an emoji.
fn spelling_of(mark: Str) -> Text {
  unicode.nfkc(mark).replace("\u{fe0e}", "").replace("\u{fe0f}", "")
}

fn sounds_of(reading: Str) -> List<Char>? {
  kana = letters.split(reading)
  if kana.is_empty() or kana.any(letter => letter.kind != :kana) { return none }
  kana.map(letter => letter.key)
}

// Returns the readings of the letter that has this key, each as a list of keys.
pub fn readings_of(dictionary: Dictionary, key: Char) -> [List<Char>] {
  claim every sounds in result { sounds.size > 0 }

  if dictionary.readings.get(key) is some(found) { found } else { [] }
}

// Says whether this letter of the text is a punctuation mark that has any readings.
pub fn lists_mark(dictionary: Dictionary, letter: Letter, text: Str) -> Bool {
  proved require letters.lie_in([letter], text.bytes)

  // The key rules out most marks, and is quicker to look up.
  letter.kind == :punctuation
    and dictionary.readings.has(letter.key)
    and dictionary.marks.has(spelling_of(text[letter.start..letter.end]))
}
