// Finds a phrase's runs, which need a reading, and the anchors between them, which the reading
// repeats.
import ./letters { Letter, is_break }

// A run is the phrase's letters from `start` up to `end`. They're kanji and signs, along with any
// punctuation between those that the reading leaves out, other than a break. `anchor` has the keys
// that come right after it in the reading. It's only empty for the last run, or before a break.
pub data Run { start: Size, end: Size, anchor: List<Char> = [] }

// `opening` has the keys that come before the first run.
pub data Outline { opening: List<Char>, runs: List<Run> }

pub fn Outline.new(phrase: [Letter], reading: [Letter]) -> Outline {
  claim describes(result, phrase, reading)

  in_reading = Set.of(reading.map(letter => letter.key))
  var opening = List<Char>(), runs = List<Run>(), is_after_break = false
  for at, letter in phrase {
    invariant describes(Outline { opening, runs }, phrase[..at], reading)
    invariant if runs.last() is some(run) and run.anchor.is_empty() {
      is_after_break == has_break(phrase[..at], run.end, at)
    }

    if letter.kind == :kana or (letter.kind != :kanji and in_reading.has(letter.key)) {
      if edit runs.last() is some(run) {
        run.anchor.push(letter.key)
      } else {
        opening.push(letter.key)
      }
    } else if is_break(letter) {
      is_after_break = true
    } else if letter.kind != :punctuation {
      if edit runs.last() is some(run) and run.anchor.is_empty() and not is_after_break {
        run.end = at + 1
      } else {
        runs.push(Run { start: at, end: at + 1 })
        is_after_break = false
      }
    }
  }

  Outline { opening, runs }
}

// Returns the first letter that has no place in a reading of this phrase. Apart from kana, a
// reading can only repeat the phrase's signs and punctuation.
pub fn first_stray(phrase: [Letter], reading: [Letter]) -> Letter? {
  claim if result is some(stray) { reading.has(stray) and is_stray(stray, phrase) }
  claim if result is none {
    every letter in reading { not is_stray(letter, phrase) }
  }

  in_phrase = Set.of(phrase.map(letter => letter.key))
  reading.first_where(letter => match letter.kind {
    :kana => false
    :kanji => true
    :sign | :punctuation => not in_phrase.has(letter.key)
  })
}

// The claims above are written in terms of these definitions, which are never compiled.

pub spec fn is_stray(letter: Letter, phrase: [Letter]) -> Bool { not is_anchor(letter, phrase) }

// Whether a letter stands for itself in the other text. Kana always do, and kanji never do.
pub spec fn is_anchor(letter: Letter, other: [Letter]) -> Bool {
  match letter.kind {
    :kana => true
    :kanji => false
    :sign | :punctuation => any twin in other { twin.key == letter.key }
  }
}

pub spec fn needs_reading(letter: Letter, reading: [Letter]) -> Bool {
  letter.kind != :punctuation and not is_anchor(letter, reading)
}

// The phrase is these runs, with a gap on each side. No run could be longer, since there's an
// anchor or a break between any two.
pub spec fn describes(outline: Outline, phrase: [Letter], reading: [Letter]) -> Bool {
  is_gap(phrase, 0, run_start(outline, 0, phrase), outline.opening, reading)
    and every at, run in outline.runs {
      is_run(phrase, run.start, run.end, reading)
        and is_gap(phrase, run.end, run_start(outline, at + 1, phrase), run.anchor, reading)
        and (every earlier in 0..at { outline.runs[earlier].end <= run.start })
        and (run.anchor.size > 0
          or at == outline.runs.size - 1
          or has_break(phrase, run.end, run_start(outline, at + 1, phrase)))
    }
}

pub spec fn run_start(outline: Outline, at: Int, phrase: [Letter]) -> Int {
  if 0 <= at < outline.runs.size { outline.runs[at].start } else { phrase.size }
}

spec fn is_run(phrase: [Letter], start: Int, end: Int, reading: [Letter]) -> Bool {
  0 <= start < end <= phrase.size
    and needs_reading(phrase[start], reading)
    and needs_reading(phrase[end - 1], reading)
    and every at in start..end { not (is_anchor(phrase[at], reading) or is_break(phrase[at])) }
}

spec fn has_break(phrase: [Letter], start: Int, end: Int) -> Bool {
  0 <= start and end <= phrase.size and any at in start..end { is_break(phrase[at]) }
}

// Nothing here needs a reading, and `keys` are those of its anchors.
spec fn is_gap(phrase: [Letter], start: Int, end: Int, keys: [Char], reading: [Letter]) -> Bool {
  0 <= start <= end <= phrase.size
    and (every at in start..end { not needs_reading(phrase[at], reading) })
    and keys == anchor_keys(phrase[start..end], reading)
}

spec fn anchor_keys(stretch: [Letter], reading: [Letter]) -> [Char] {
  stretch.filter(letter => is_anchor(letter, reading)).map(letter => letter.key)
}
