// Finds a phrase's runs, which need a reading, and the anchors between them, which the reading
// repeats.
import ./letters { Letter, is_break }

// A run is the phrase's letters from `start` up to `end`. They're kanji and signs, along with any
// punctuation between those that the reading leaves out, other than a break. `anchor` has the keys
// that come right after it in the reading. It's only empty for the last run, or before a break.
pub data Run { start: Size, end: Size, anchor: List<Char> = [] }

// `opening` has the keys that come before the first run.
pub data Outline { opening: List<Char>, runs: List<Run> }

pub fn Outline.new(written: [Letter], heard: [Letter]) -> Outline {
  claim describes(result, written, heard)

  heard_keys = Set.of(heard.map(letter => letter.key))
  var opening = List<Char>(), runs = List<Run>(), is_after_break = false
  for at, letter in written {
    invariant describes(Outline { opening, runs }, written[..at], heard)
    invariant if runs.last() is some(run) and run.anchor.is_empty() {
      is_after_break == has_break(written[..at], run.end, at)
    }

    if letter.kind == :kana or (letter.kind != :kanji and heard_keys.has(letter.key)) {
      if edit runs.last() is some(run) {
        run.anchor.push(letter.key)
      } else {
        opening.push(letter.key)
      }
    } else if is_break(letter) {
      is_after_break = true
    } else if letter.kind != :punctuation {
      if edit runs.last() is some(run) and run.anchor.is_empty() and not is_after_break {
        run.end = at + 1
      } else {
        runs.push(Run { start: at, end: at + 1 })
        is_after_break = false
      }
    }
  }

  Outline { opening, runs }
}

// Returns the first letter that has no place in a reading of this phrase. Apart from kana, a
// reading can only repeat the phrase's signs and punctuation.
pub fn first_stray(written: [Letter], heard: [Letter]) -> Letter? {
  claim if result is some(stray) { heard.has(stray) and is_stray(stray, written) }
  claim if result is none {
    every letter in heard { not is_stray(letter, written) }
  }

  written_keys = Set.of(written.map(letter => letter.key))
  heard.first_where(letter => match letter.kind {
    :kana => false
    :kanji => true
    :sign | :punctuation => not written_keys.has(letter.key)
  })
}

// The claims above are written in terms of these definitions, which are never compiled.

pub spec fn is_stray(letter: Letter, written: [Letter]) -> Bool { not is_anchor(letter, written) }

// Whether a letter stands for itself in the other text. Kana always do, and kanji never do.
pub spec fn is_anchor(letter: Letter, other: [Letter]) -> Bool {
  match letter.kind {
    :kana => true
    :kanji => false
    :sign | :punctuation => any twin in other { twin.key == letter.key }
  }
}

pub spec fn needs_reading(letter: Letter, heard: [Letter]) -> Bool {
  letter.kind != :punctuation and not is_anchor(letter, heard)
}

// The phrase is these runs, with a gap on each side. No run could be longer, since there's an
// anchor or a break between any two.
pub spec fn describes(outline: Outline, written: [Letter], heard: [Letter]) -> Bool {
  is_gap(written, 0, run_start(outline, 0, written), outline.opening, heard)
    and every at, run in outline.runs {
      is_run(written, run.start, run.end, heard)
        and is_gap(written, run.end, run_start(outline, at + 1, written), run.anchor, heard)
        and (every earlier in 0..at { outline.runs[earlier].end <= run.start })
        and (run.anchor.size > 0
          or at == outline.runs.size - 1
          or has_break(written, run.end, run_start(outline, at + 1, written)))
    }
}

pub spec fn run_start(outline: Outline, at: Int, written: [Letter]) -> Int {
  if 0 <= at < outline.runs.size { outline.runs[at].start } else { written.size }
}

spec fn is_run(written: [Letter], start: Int, end: Int, heard: [Letter]) -> Bool {
  0 <= start < end <= written.size
    and needs_reading(written[start], heard)
    and needs_reading(written[end - 1], heard)
    and every at in start..end { not (is_anchor(written[at], heard) or is_break(written[at])) }
}

spec fn has_break(written: [Letter], start: Int, end: Int) -> Bool {
  0 <= start and end <= written.size and any at in start..end { is_break(written[at]) }
}

// Nothing here needs a reading, and `keys` are those of its anchors.
spec fn is_gap(written: [Letter], start: Int, end: Int, keys: [Char], heard: [Letter]) -> Bool {
  0 <= start <= end <= written.size
    and (every at in start..end { not needs_reading(written[at], heard) })
    and keys == anchor_keys(written[start..end], heard)
}

spec fn anchor_keys(stretch: [Letter], heard: [Letter]) -> [Char] {
  stretch.filter(letter => is_anchor(letter, heard)).map(letter => letter.key)
}
