// Splits a phrase into its letters. Unlike a reading's, some of them depend on more than their own
// shape.
import ./anchoring
import ./dictionaries { Dictionary, lists_mark }
import ./division
import ./full_size_ke { TrialPart }
import ./letters { Letter, is_katakana }
import ./matching { either_tsu }
import ./outline { Outline }
import ./pairings

pub fn split(phrase: Str, heard: [Letter], dictionary: Dictionary) -> List<Letter> {
  claim letters.lie_in(result, phrase.bytes)

  // The marks come first, since a ッ or a ケ depends on the kind of the letter before it.
  var written = with_spoken_marks(letters.split(phrase), phrase, heard, dictionary)
  written = with_tsu(written, phrase)
  undecided = full_size_ke.mark_undecided(written, phrase) else return written
  full_size_ke.settle(written, phrase, align_on_trial(undecided, heard, dictionary))
}

// Makes a sign of each mark that the dictionary lists. One that the reading repeats isn't being
// read aloud, so it stays punctuation.
fn with_spoken_marks(
  take written: List<Letter>,
  phrase: Str,
  heard: [Letter],
  dictionary: Dictionary,
) -> List<Letter> {
  proved require letters.lie_in(written, phrase.bytes)
  claim letters.lie_in(result, phrase.bytes)

  if not written.any(letter => lists_mark(dictionary, letter, phrase)) { return written }
  heard_keys = Set.of(heard.map(letter => letter.key))
  for edit letter in written {
    if heard_keys.has(letter.key) { continue }
    if lists_mark(dictionary, letter, phrase) { letter.kind = :sign }
  }

  written
}

// After a kanji or a sign, a ッ can be the つ of 三ッ沢 or the っ of 江戸ッ子. Each such ッ gets a
// key that matches both.
fn with_tsu(take written: List<Letter>, phrase: Str) -> List<Letter> {
  proved require letters.lie_in(written, phrase.bytes)
  claim letters.lie_in(result, phrase.bytes)

  for at in 1..written.size {
    if written[at].key != 'っ' or not is_katakana(written[at], phrase) { continue }
    if written[at - 1].kind is :kanji | :sign { written[at].key = either_tsu }
  }

  written
}

// Places and divides the runs. There are no parts if the reading doesn't fit.
fn align_on_trial(written: [Letter], heard: [Letter], dictionary: Dictionary) -> List<TrialPart> {
  outline = Outline(written, heard)
  placements = anchoring.place(outline, written, heard, dictionary) else return []
  var parts = List<TrialPart>()
  for placement in placements {
    run = pairings.letters_of(placement, outline, written)
    cuts = division.divide(run, heard, placement.start, placement.end, dictionary) else {
      parts.push(TrialPart {
        written: run,
        heard: heard[placement.start..placement.end],
        is_piece: false,
      })

      continue
    }

    for at in 1..cuts.size {
      (from, to) = (cuts[at - 1], cuts[at])
      parts.push(TrialPart {
        written: run[from.written_at..to.written_at],
        heard: heard[from.heard_at..to.heard_at],
        is_piece: true,
      })
    }
  }

  parts
}
