// Checks an entry for the dictionary, and works out what it lists.
import unicode
import ./anchoring
import ./dictionaries { Dictionary }
import ./letters { Letter, keys_of }
import ./outline { Outline }
import ./pairings
import ./phrases

pub type EntryError =
  // The entry has no kanji or sign at all, and isn't one symbol or punctuation mark either.
  | not_one_kanji(Text)
  // The entry has several characters, and one of them is white space or a mark, listed or not.
  | has_punctuation(Text)
  // A reading is one or more kana, and nothing else.
  | not_kana(Text)
  // This reading can't be the entry's, as のむ can't be 食べる's.
  | does_not_fit(Text)
  // The entry's kana fit this reading in several ways, as the の of 物の怪 does in もののけ.
  | fits_several_ways(Text)

EntryError is Shown {
  fn text(self) -> Text {
    match self {
      :not_one_kanji(entry) => "\"{entry}\" has no kanji or sign, and isn't a single mark"
      :has_punctuation(entry) => "\"{entry}\" has white space or a punctuation mark"
      :not_kana(reading) => "\"{reading}\" isn't a reading in kana"
      :does_not_fit(reading) => "the reading \"{reading}\" doesn't fit its entry"
      :fits_several_ways(reading) => "the entry's kana fit \"{reading}\" in several ways"
    }
  }
}

// The letter or the word that has these keys can be read as these sounds.
pub data Listing { keys: List<Char>, sounds: List<Char> }

pub fn listings(entry: Str, readings: [Text]) -> List<Listing> fails EntryError {
  claim succeeds
    == (refusal(entry) is none
      and every reading in readings { listings_for(entry, reading) succeeds })
  claim if succeeds {
    every listing: Listing {
      result.has(listing) == any reading in readings { listings_for(entry, reading).has(listing) }
    }
  }

  claim if succeeds {
    every listing in result { listing.sounds.size > 0 }
  }

  if refusal(entry) is some(error) { fail error }
  var found = List<Listing>()
  for reading in readings { found.append(listings_for(entry, reading)) }
  found
}

// Returns what one reading of the entry lists.
fn listings_for(entry: Str, reading: Str) -> List<Listing> fails EntryError {
  spec written = letters.split(entry)
  spec heard = letters.split(reading)

  // An entry with no kana takes any reading in kana, and is listed whole.
  // - What one with kana lists is only tested.
  claim (fails :not_kana(_)) == not is_reading(heard)
  claim if is_reading(heard) and written.all(letter => letter.kind != :kana) {
    succeeds and result == [Listing { keys: keys_of(written), sounds: keys_of(heard) }]
  }

  claim if succeeds {
    every listing in result { listing.sounds.size > 0 }
  }

  written = letters.split(entry)
  heard = letters.split(reading)
  if not is_reading(heard) { fail :not_kana(reading) }
  if written.any(letter => letter.kind == :kana) { return listings_of_runs(entry, reading, heard) }
  [Listing { keys: keys_of(written), sounds: keys_of(heard) }]
}

// Lists each run of an entry that has kana. Earlier entries don't help to place those, or the order
// of entries would matter.
fn listings_of_runs(entry: Str, reading: Str, heard: [Letter]) -> List<Listing> fails EntryError {
  no_entries = Dictionary()
  written = phrases.split(entry, heard, no_entries)
  outline = Outline(written, heard)
  placements = anchoring.place(outline, written, heard, no_entries) else fail :does_not_fit(reading)
  if placements.any(anchoring.is_ambiguous) { fail :fits_several_ways(reading) }
  placements.map(placement => Listing {
    keys: keys_of(pairings.letters_of(placement, outline, written)),
    sounds: keys_of(heard[placement.start..placement.end]),
  })
}

fn refusal(entry: Str) -> EntryError? {
  written = letters.split(entry)
  if written is [mark] and mark.kind == :punctuation and has_shape(mark.key) { return none }
  if not written.any(letter => letter.kind is :kanji | :sign) { return :not_one_kanji(entry) }
  if written.any(letter => letter.kind == :punctuation) { return :has_punctuation(entry) }
  none
}

fn has_shape(key: Char) -> Bool {
  not key.is_space() and unicode.category(key) is not :control | :format | :nonspacing_mark
}

fn is_reading(heard: [Letter]) -> Bool {
  not heard.is_empty() and heard.all(letter => letter.kind == :kana)
}
