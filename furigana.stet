// Combines a Japanese phrase with its reading, and puts each part of the reading over the
// characters that it belongs to.

pub module

must not panic
must terminate
must be proved

import ./src/anchoring { Placement }
import ./src/brackets
import ./src/dictionaries
import ./src/entries
import ./src/learner
import ./src/letters
import ./src/outline { Outline, first_stray, is_stray }
import ./src/pairings
import ./src/phrases
import ./src/rules
import ./src/segments
import ./src/spacing

pub type Segment = segments.Segment
pub type Dictionary = dictionaries.Dictionary
pub type EntryError = entries.EntryError
pub type KnownKanji = learner.KnownKanji
pub type Malformed = brackets.Malformed

// What to do if a phrase's kana fit its reading in several ways, as the の of 物の怪 does in
// もののけ. So may the end of a sentence, a quotation or a line, if the reading leaves it out.
pub type IfAmbiguous =
  | refuse
  // Put one annotation over the whole stretch. That's the only way that one ever covers those.
  | share

// A stretch of the phrase, and its part of the reading.
pub data Stretch { text: Text, reading: Text }

pub type AlignError =
  // The reading has a kanji, or a sign or punctuation that the phrase doesn't have, other than a
  // space.
  | stray_character(Text)
  // The reading isn't this phrase's: it lacks some of the phrase's kana, or leaves a kanji with no
  // sound, or has sounds left over.
  | mismatch
  // The kana inside this stretch, or the end of a sentence, a quotation or a line, fit its reading
  // in several ways, and the known readings don't say which.
  | ambiguous(Stretch)

AlignError is Shown {
  fn text(self) -> Text {
    match self {
      :stray_character(character) => "the reading has \"{character}\", where kana were expected"
      :mismatch => "the reading doesn't fit the phrase"
      :ambiguous(stretch) => "the kana in {stretch.text} fit {stretch.reading} in several ways"
    }
  }
}

// Returns the phrase with its annotations in brackets, as in [食|た]べ[物|もの].
pub fn annotate(
  phrase: Str,
  reading: Str,
  dictionary: Dictionary = Dictionary(),
  known: KnownKanji = KnownKanji(),
  if_ambiguous: IfAmbiguous = :refuse,
) -> Text fails AlignError {
  spec aligned = align(phrase, reading, dictionary, known, if_ambiguous)

  // It writes just what `align` returns, less any extra spaces, and refuses just what that refuses.
  claim if aligned succeeds {
    succeeds and result.bytes == brackets.bracketed(spacing.hide(aligned, reading, phrase))
  }

  claim if aligned fails error { fails error }

  // Taking the annotations away leaves the phrase.
  claim if succeeds { brackets.strips_to(result.bytes, phrase.bytes) }

  exact = align(phrase, reading, dictionary, known, if_ambiguous)
  brackets.write(spacing.hide(exact, reading, phrase))
}

// Takes away what `annotate` added, and returns the phrase.
pub fn strip(annotated: Str) -> Text fails Malformed { brackets.strip(annotated) }

// Splits a phrase into segments, each with its part of the reading. If the phrase has no spaces
// inside its lines, the reading may have them anywhere, and is aligned as it would be without them.
pub fn align(
  phrase: Str,
  reading: Str,
  dictionary: Dictionary = Dictionary(),
  known: KnownKanji = KnownKanji(),
  if_ambiguous: IfAmbiguous = :refuse,
) -> List<Segment> fails AlignError {
  spec heard = letters.split(spacing.bare_reading(reading, phrase))
  spec written = phrases.split(phrase, heard, dictionary)
  spec outline = Outline(written, heard)
  spec placed = anchoring.place(outline, written, heard, dictionary)
  spec has_stray = any letter in heard { is_stray(letter, written) }

  // A reading is refused just when it can't be the phrase's, unless it's ambiguous.
  // - Which readings are ambiguous is only tested.
  claim (fails :stray_character(_)) == has_stray
  claim (fails :mismatch) == not (has_stray or anchoring.can_be_read(outline, heard))
  claim if if_ambiguous == :share or outline.runs.size <= 1 { never fails :ambiguous(_) }

  // The segments spell the phrase and its reading, exactly.
  claim if succeeds { segments.joined_text(result) == phrase.bytes }
  claim if succeeds { segments.joined_reading(result) == reading.bytes }

  // Kana get no annotation, unless the caller asks to share one.
  claim if succeeds and if_ambiguous == :refuse { rules.leave_kana_plain(result, written, heard) }

  // Nor does one annotation reach from one sentence, quotation or line into another.
  claim if succeeds and if_ambiguous == :refuse { rules.stay_within_sentences(result, written) }

  // Just the kanji that the learner knows lose their annotations.
  claim if succeeds {
    rules.annotate_all_that_is_new(result, written, heard, known)
  }

  claim if succeeds { rules.annotate_only_what_is_new(result, written, known) }

  // Each run gets what lies between its anchors, and is divided if there's exactly one way to.
  // - Which placement is chosen, where the anchors fit in several, is only tested.
  claim if succeeds {
    placed is some(chosen)
      and anchoring.fit(chosen, outline, heard)
      and (if_ambiguous == :share or every each in chosen { each.first_run == each.last_run })
      and rules.divide_each_run(
        result, chosen, outline, written, heard, dictionary, phrase, reading,
      )
  }

  bare = spacing.bare_reading(reading, phrase)
  heard = letters.split(bare)
  written = phrases.split(phrase, heard, dictionary)
  if first_stray(written, heard) is some(stray) {
    fail :stray_character(bare[stray.start..stray.end])
  }

  outline = Outline(written, heard)
  placements = anchoring.place(outline, written, heard, dictionary) else fail :mismatch
  if if_ambiguous == :refuse and placements.first_where(anchoring.is_ambiguous) is some(doubt) {
    text = pairings.span_of(pairings.letters_of(doubt, outline, written))
    sounds = pairings.span_of(heard[doubt.start..doubt.end])
    fail :ambiguous(Stretch {
      text: phrase[text.start..text.end],
      reading: bare[sounds.start..sounds.end],
    })
  }

  paired = pairings.pair_all(placements, outline, written, heard, dictionary, known)
  segments.cut(phrase, reading, spacing.restore(paired, reading, phrase))
}
