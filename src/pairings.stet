// Pairs each kanji, or each stretch that can't be divided, with its part of the reading.
import ./anchoring { Placement, is_ambiguous }
import ./dictionaries { Dictionary }
import ./division
import ./learner { KnownKanji }
import ./letters { Letter }
import ./outline { Outline }
import ./segments { Pairing, Span }

pub fn pair_all(
  placements: [Placement],
  plan: Outline,
  written: [Letter],
  heard: [Letter],
  dictionary: Dictionary,
  known: KnownKanji,
) -> List<Pairing> {
  var pairings = List<Pairing>()
  for placement in placements {
    run = letters_of(placement, plan, written)
    pairings.append(pair_run(run, heard, placement, dictionary, known))
  }

  pairings
}

// Returns a placement's letters of the phrase.
pub fn letters_of(placement: Placement, plan: Outline, written: [Letter]) -> [Letter] {
  written[plan.runs[placement.first_run].start..plan.runs[placement.last_run].end]
}

// Gives each kanji its own part of the reading, if there's just one way to.
fn pair_run(
  run: [Letter],
  heard: [Letter],
  placement: Placement,
  dictionary: Dictionary,
  known: KnownKanji,
) -> List<Pairing> {
  if not is_ambiguous(placement)
      and division.divide(run, heard, placement.start, placement.end, dictionary) is some(cuts) {
    return pair_each(run, heard, cuts, known)
  }

  [pair(run, heard[placement.start..placement.end], known)]
}

fn pair_each(run: [Letter], heard: [Letter], cuts: [Size], known: KnownKanji) -> List<Pairing> {
  var pairings = List<Pairing>()
  for at, letter in run {
    if letter.kind == :punctuation { continue }
    pairings.push(pair(run[at..at + 1], heard[cuts[at]..cuts[at + 1]], known))
  }

  pairings
}

fn pair(written: [Letter], heard: [Letter], known: KnownKanji) -> Pairing {
  Pairing {
    text: span_of(written),
    reading: span_of(heard),
    needs_annotation: learner.needs_help(known, written),
  }
}

pub fn span_of(stretch: [Letter]) -> Span {
  Span { start: stretch[0].start, end: stretch[stretch.size - 1].end }
}
