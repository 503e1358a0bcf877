// Splits a phrase into its letters. Unlike a reading's, some of them depend on more than their own
// shape.
import ./abbreviations
import ./dictionaries { Dictionary, lists_mark }
import ./letters { Letter }

pub fn split(phrase: Str, heard: [Letter], dictionary: Dictionary) -> List<Letter> {
  claim letters.lie_in(result, phrase.bytes)

  // The marks come first, since a ッ or a ケ depends on the kind of the letter before it.
  written = with_spoken_marks(letters.split(phrase), phrase, heard, dictionary)
  abbreviations.decide(letters.with_tsu(written, phrase), phrase, heard, dictionary)
}

// Makes a sign of each mark that the dictionary lists. One that the reading repeats isn't being
// read aloud, so it stays punctuation.
fn with_spoken_marks(
  take written: List<Letter>,
  phrase: Str,
  heard: [Letter],
  dictionary: Dictionary,
) -> List<Letter> {
  proved require letters.lie_in(written, phrase.bytes)
  claim letters.lie_in(result, phrase.bytes)

  if not written.any(letter => lists_mark(dictionary, letter, phrase)) { return written }
  in_reading = Set.of(heard.map(letter => letter.key))
  for edit letter in written {
    if in_reading.has(letter.key) { continue }
    if lists_mark(dictionary, letter, phrase) { letter.kind = :sign }
  }

  written
}
