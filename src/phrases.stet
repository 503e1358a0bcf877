// Splits a phrase into its letters. Unlike a reading's, some of them depend on more than their own
// shape.
import ./abbreviations
import ./dictionaries { Dictionary }
import ./letters { Letter }

pub fn split(phrase: Str, heard: [Letter], dictionary: Dictionary) -> List<Letter> {
  claim letters.lie_in(result, phrase.bytes)

  written = letters.with_tsu(letters.split(phrase), phrase)
  abbreviations.decide(written, phrase, heard, dictionary)
}
