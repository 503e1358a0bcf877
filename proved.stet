// This file is only here for its proof. The package's users can't import it.
import ./furigana { Dictionary, IfAmbiguous, KnownKanji }

// Whatever `annotate` returns, `strip` doesn't refuse it, and gives back the phrase.
pub fn stripping_restores_the_phrase(
  phrase: Str,
  reading: Str,
  dictionary: Dictionary,
  known: KnownKanji,
  if_ambiguous: IfAmbiguous,
) -> Bool {
  claim result

  annotated = furigana.annotate(phrase, reading, dictionary, known, if_ambiguous) catch _ {
    return true
  }

  restored = furigana.strip(annotated) catch _ { return false }
  restored == phrase
}
