// The rules that `align` claims of its segments. None of this is compiled.
//
// `written` is the phrase's letters, and `heard` is the bare reading's.
import ./anchoring { Placement }
import ./dictionaries { Dictionary }
import ./learner { KnownKanji, is_new }
import ./letters { Letter, is_break }
import ./outline { Outline, is_anchor }
import ./pairings { follows_division }
import ./segments { Pairing, Segment, are_cut_at, text_offset }
import ./spacing { are_restored }

// No annotation is over any part of a kana, or of a sign or punctuation that the reading repeats.
pub spec fn leave_kana_plain(segments: [Segment], written: [Letter], heard: [Letter]) -> Bool {
  every at, segment in segments {
    if segment.needs_annotation {
      every letter in written {
        not (touches(segments, at, letter) and is_anchor(letter, heard))
      }
    }
  }
}

// No annotation is over a line break, or over a sentence end or a quotation mark that isn't read
// aloud.
pub spec fn stay_within_sentences(segments: [Segment], written: [Letter]) -> Bool {
  every at, segment in segments {
    if segment.needs_annotation {
      every letter in written { not (touches(segments, at, letter) and is_break(letter)) }
    }
  }
}

// Each kanji that the learner doesn't know is annotated. So is each such sign, unless the reading
// repeats it.
pub spec fn annotate_all_that_is_new(
  segments: [Segment],
  written: [Letter],
  heard: [Letter],
  known: KnownKanji,
) -> Bool {
  every letter in written {
    if is_new(letter, known) and not is_anchor(letter, heard) {
      any at, segment in segments { segment.needs_annotation and holds(segments, at, letter) }
    }
  }
}

// Each annotation is over some kanji or sign that the learner doesn't know.
pub spec fn annotate_only_what_is_new(
  segments: [Segment],
  written: [Letter],
  known: KnownKanji,
) -> Bool {
  every at, segment in segments {
    if segment.needs_annotation {
      any letter in written { holds(segments, at, letter) and is_new(letter, known) }
    }
  }
}

// Each run is one segment, or a segment for each piece if it divides in exactly one way.
pub spec fn divide_each_run(
  segments: [Segment],
  placements: [Placement],
  outline: Outline,
  written: [Letter],
  heard: [Letter],
  dictionary: Dictionary,
  phrase: [u8],
  reading: [u8],
) -> Bool {
  any paired: List<Pairing>, moved: List<Pairing> {
    are_cut_at(segments, moved)
      and are_restored(moved, paired, reading, phrase)
      and every placement in placements {
        follows_division(paired, placement, outline, written, heard, dictionary)
      }
  }
}

// Whether the segment at `at` has all of this letter.
spec fn holds(segments: [Segment], at: Int, letter: Letter) -> Bool {
  require 0 <= at < segments.size

  text_offset(segments, at) <= letter.start and letter.end <= text_offset(segments, at + 1)
}

// Whether it has any of it.
spec fn touches(segments: [Segment], at: Int, letter: Letter) -> Bool {
  require 0 <= at < segments.size

  text_offset(segments, at) < letter.end and letter.start < text_offset(segments, at + 1)
}
