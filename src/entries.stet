// Checks an entry for the dictionary, and works out what it lists.
import unicode
import ./letters { Letter }

pub type EntryError =
  // The entry has no kanji or sign at all, and isn't one symbol or punctuation mark either.
  | not_one_kanji(Text)
  // The entry has several characters, and one of them is white space or a mark, listed or not.
  | has_punctuation(Text)
  // A reading is one or more kana, and nothing else.
  | not_kana(Text)

EntryError is Shown {
  fn text(self) -> Text {
    match self {
      :not_one_kanji(entry) => "\"{entry}\" has no kanji or sign, and isn't a single mark"
      :has_punctuation(entry) => "\"{entry}\" has white space or a punctuation mark"
      :not_kana(reading) => "\"{reading}\" isn't a reading in kana"
    }
  }
}

// The letter or the word that has these keys can be read as these sounds.
pub data Listing { keys: List<Char>, sounds: List<Char> }

pub fn listings(entry: Str, readings: [Text]) -> List<Listing> fails EntryError {
  claim succeeds
    == (refusal(entry) is none and every reading in readings { fit(entry, reading) succeeds })
  claim if succeeds {
    every listing: Listing {
      result.has(listing) == any reading in readings { fit(entry, reading).has(listing) }
    }
  }

  if refusal(entry) is some(error) { fail error }
  var found = List<Listing>()
  for reading in readings { found.append(fit(entry, reading)) }
  found
}

// Returns what one reading of the entry lists.
fn fit(entry: Str, reading: Str) -> List<Listing> fails EntryError {
  written = letters.split(entry)
  heard = letters.split(reading)
  if not is_reading(heard) { fail :not_kana(reading) }
  [Listing { keys: letters.keys_of(written), sounds: letters.keys_of(heard) }]
}

fn refusal(entry: Str) -> EntryError? {
  written = letters.split(entry)
  if written is [mark] and mark.kind == :punctuation and has_shape(mark.key) { return none }
  if not written.any(letter => letter.kind is :kanji | :sign) { return :not_one_kanji(entry) }
  if written.any(letter => letter.kind == :punctuation) { return :has_punctuation(entry) }
  if written.any(letter => letter.kind == :kana) { return :not_one_kanji(entry) }
  none
}

fn has_shape(key: Char) -> Bool {
  not key.is_space() and unicode.category(key) is not :control | :format | :nonspacing_mark
}

fn is_reading(heard: [Letter]) -> Bool {
  not heard.is_empty() and heard.all(letter => letter.kind == :kana)
}
