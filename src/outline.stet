// Finds a phrase's runs, which need a reading, and the anchors between them, which the reading
// repeats.
import ./letters { Letter }

// A run is the phrase's letters from `start` up to `end`. They're kanji and signs, along with any
// punctuation between those that the reading leaves out. `anchor` has the keys that come right
// after it in the reading. Only the last run's can be empty.
pub data Run { start: Size, end: Size, anchor: List<Char> = [] }

// `opening` has the keys that come before the first run.
pub data Outline { opening: List<Char>, runs: List<Run> }

pub fn Outline.new(phrase: [Letter], reading: [Letter]) -> Outline {
  in_reading = Set.of(reading.map(letter => letter.key))
  var opening = List<Char>(), runs = List<Run>()
  for at, letter in phrase {
    if letter.kind == :kana or in_reading.has(letter.key) {
      if edit runs.last() is some(run) {
        run.anchor.push(letter.key)
      } else {
        opening.push(letter.key)
      }
    } else if letter.kind != :punctuation {
      if edit runs.last() is some(run) and run.anchor.is_empty() {
        run.end = at + 1
      } else {
        runs.push(Run { start: at, end: at + 1 })
      }
    }
  }

  Outline { opening, runs }
}

// Returns the first letter that has no place in a reading of this phrase. Apart from kana, a
// reading can only repeat the phrase's signs and punctuation.
pub fn first_stray(phrase: [Letter], reading: [Letter]) -> Letter? {
  in_phrase = Set.of(phrase.map(letter => letter.key))
  reading.first_where(letter => match letter.kind {
    :kana => false
    :kanji => true
    :sign | :punctuation => not in_phrase.has(letter.key)
  })
}
