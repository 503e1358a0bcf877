// Holds the known readings of single kanji.
import ./letters { small_ke, undecided_ke }

pub type Dictionary { readings: Map<Char, List<List<Char>>> }
  claim every _, known in @readings {
    every sounds in known { sounds.size > 0 }
  }

pub type EntryError =
  // An entry is for one kanji, or for one sign such as a digit.
  | not_one_kanji(Text)
  // A reading is one or more kana, and nothing else.
  | not_kana(Text)

EntryError is Shown {
  fn text(self) -> Text {
    match self {
      :not_one_kanji(text) => "\"{text}\" isn't a single kanji"
      :not_kana(text) => "\"{text}\" isn't a reading in kana"
    }
  }
}

pub const small_ke_sounds: List<Char> = ['か', 'が', 'こ']

// A new dictionary knows only the small ヵ and ヶ, which lists of kanji leave out, and the ケ that
// may stand for ヶ.
pub fn Dictionary.new() -> Dictionary {
  counter: List<List<Char>> = small_ke_sounds.map(sound => [sound])
  Dictionary {
    readings: Map.of_pairs([
      ('ゕ', counter),
      (small_ke, counter),
      (undecided_ke, counter + [['け']]),
    ]),
  }
}

// Adds to a kanji's readings, which may be in hiragana or katakana. If it fails, it adds none.
pub fn Dictionary.add(edit self, kanji: Str, readings: [Text]) fails EntryError {
  claim succeeds
    == (key_of(kanji) is not none and every text in readings { sounds_of(text) is not none })

  // The kanji gains just these readings, and no kanji loses any.
  claim every owner: Char {
    every listed: List<Char> {
      is_added = succeeds
        and key_of(kanji) == owner
        and any text in readings { sounds_of(text) == listed }
      readings_of(self, owner).has(listed) == (is_added or readings_of(old self, owner).has(listed))
    }
  }

  key = key_of(kanji) else fail :not_one_kanji(kanji)
  var checked = List<List<Char>>()
  for at, reading in readings {
    invariant checked.size == at
      and every done, sounds in checked { sounds_of(readings[done]) == sounds }
    invariant every sounds in checked { sounds.size > 0 }

    checked.push(sounds_of(reading) else fail :not_kana(reading))
  }

  add_new(edit @readings.get_or_insert(key, []), checked)
}

fn add_new(edit known: List<List<Char>>, more: [List<Char>]) {
  claim every listed: List<Char> {
    known.has(listed) == ((old known).has(listed) or more.has(listed))
  }

  for at, sounds in more {
    invariant every listed: List<Char> {
      known.has(listed) == ((old known).has(listed) or more[..at].has(listed))
    }

    known.push_unique(sounds)
  }
}

fn key_of(kanji: Str) -> Char? {
  [letter] = letters.split(kanji) else return none
  if letter.kind is :kanji | :sign { letter.key } else { none }
}

fn sounds_of(reading: Str) -> List<Char>? {
  kana = letters.split(reading)
  if kana.is_empty() or kana.any(letter => letter.kind != :kana) { return none }
  kana.map(letter => letter.key)
}

// Returns the readings of the letter that has this key, each as a list of keys.
pub fn readings_of(dictionary: Dictionary, key: Char) -> [List<Char>] {
  claim every sounds in result { sounds.size > 0 }

  if dictionary.readings.get(key) is some(found) { found } else { [] }
}
