// This file is only here for its proofs. The package's users can't import it.
import ./furigana { Dictionary, IfAmbiguous, KnownKanji, Segment }
import ./src/anchoring
import ./src/letters
import ./src/outline { Outline }
import ./src/pairings
import ./src/phrases
import ./src/segments { text_offset }
import ./src/spacing { has_own_space, is_spaced, unspaced }

// Whatever `annotate` returns, `strip` doesn't refuse it, and gives back the phrase.
pub fn stripping_restores_the_phrase(
  phrase: Str,
  reading: Str,
  dictionary: Dictionary,
  known: KnownKanji,
  if_ambiguous: IfAmbiguous,
) -> Bool {
  claim result

  annotated = furigana.annotate(phrase, reading, dictionary, known, if_ambiguous) catch _ {
    return true
  }

  restored = furigana.strip(annotated) catch _ { return false }
  restored == phrase
}

// If the phrase has no spaces inside its lines, those in its reading never change whether it's
// refused, or why.
pub proof fn spaces_change_no_refusal(
  phrase: Str,
  reading: Str,
  respaced: Str,
  dictionary: Dictionary,
  known: KnownKanji,
  if_ambiguous: IfAmbiguous,
) {
  spec one = furigana.align(phrase, reading, dictionary, known, if_ambiguous)
  spec other = furigana.align(phrase, respaced, dictionary, known, if_ambiguous)

  require not has_own_space(phrase), unspaced(reading) == unspaced(respaced)

  claim if one fails error { other fails error }

  // Once it has the bare reading, the other call takes the same steps as the one that failed.
  spacing.has_a_bare_reading(respaced, phrase)
}

// Nor do they change which characters are annotated, or which kana each annotation has.
pub proof fn spaces_change_no_annotation(
  phrase: Str,
  reading: Str,
  respaced: Str,
  dictionary: Dictionary,
  known: KnownKanji,
  if_ambiguous: IfAmbiguous,
) {
  spec one = furigana.align(phrase, reading, dictionary, known, if_ambiguous)
  spec other = furigana.align(phrase, respaced, dictionary, known, if_ambiguous)

  require not has_own_space(phrase), unspaced(reading) == unspaced(respaced)

  claim if one succeeds and other succeeds { has_each_annotation(other, one) }

  if one succeeds and other succeeds {
    // Both readings are cut by the same pairings, which come from the bare one.
    prove spacing.bare_reading(reading, phrase) == spacing.bare_reading(respaced, phrase)
    heard = letters.split(spacing.bare_reading(reading, phrase))
    written = phrases.split(phrase, heard, dictionary)
    outline = Outline(written, heard)
    if anchoring.place(outline, written, heard, dictionary) is some(placements) {
      paired = pairings.pair_all(placements, outline, written, heard, dictionary, known)
      moved = spacing.restore(paired, reading, phrase)
      other_moved = spacing.restore(paired, respaced, phrase)
      prove one == segments.cut(phrase, reading, moved)
      prove other == segments.cut(phrase, respaced, other_moved)
      spacing.segments_follow_pairings(one, moved, paired, reading, phrase)
      spacing.segments_follow_pairings(other, other_moved, paired, respaced, phrase)
    }
  }
}

// None of them reaches the brackets. `annotate` claims that it writes just these segments.
pub proof fn brackets_have_no_spaces(
  phrase: Str,
  reading: Str,
  dictionary: Dictionary,
  known: KnownKanji,
  if_ambiguous: IfAmbiguous,
) {
  spec aligned = furigana.align(phrase, reading, dictionary, known, if_ambiguous)

  require not has_own_space(phrase)

  claim if aligned succeeds {
    every segment in spacing.hide(aligned, reading, phrase) { not is_spaced(segment.reading) }
  }

  if aligned succeeds { spacing.spaces_come_from_the_whole(aligned) }
}

// Each annotation of `those` is in `these`, at the same place and the same apart from spaces.
spec fn has_each_annotation(these: [Segment], those: [Segment]) -> Bool {
  every at, segment in those {
    if segment.needs_annotation {
      any twin_at, twin in these {
        twin.needs_annotation
          and text_offset(these, twin_at) == text_offset(those, at)
          and twin.text == segment.text
          and unspaced(twin.reading) == unspaced(segment.reading)
      }
    }
  }
}
