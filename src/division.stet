// Divides a run's reading among its kanji, by their known readings.

part proofs/division

import ./dictionaries { Dictionary, readings_of }
import ./letters { Letter }
import ./sound_changes

// A place between two pieces, as a position in the run and one in the reading.
pub data Cut { written: Size, heard: Size }

// How the kanji so far can be read up to some position. `start` is where the last of them begins,
// and `is_only_way` says that no other division gets there.
data Arrival { start: Size, is_only_way: Bool }

// The positions in the reading where the kanji so far can end.
type Arrivals = Map<Size, Arrival>

// Returns where to cut a run that's read from `start` up to `end`, including at both its ends.
// Returns none if there are several ways to divide it, or no way.
pub fn divide(
  run: [Letter],
  reading: [Letter],
  start: Size,
  end: Size,
  dictionary: Dictionary,
) -> List<Cut>? {
  claim (result is not none) == (division_count(run, reading, start, end, dictionary) == 1)
  claim if result is some(cuts) { is_division(cuts, run, reading, start, end, dictionary) }
  claim if result is some(cuts) { gives_each_a_sound(cuts, run) }

  var steps: List<Arrivals> = [starting_at(start)]
  for at, letter in run {
    invariant steps.size == at + 1 and every position, _ in steps[0] { position == start }
    invariant counts_divisions(steps[at], run[..at], reading, start, dictionary)
    invariant every done in 0..at {
      leads_back(steps[done + 1], steps[done], run[done], reading, dictionary)
    }

    reached = if letter.kind == :punctuation {
      steps[at]
    } else {
      advance(steps[at], readings_of(dictionary, [letter]), reading)
    }

    proof one_more_letter(steps[at], reached, run[..at + 1], reading, start, dictionary)
    steps.push(reached)
  }

  if not (try steps[run.size].get(end)).is_only_way { return none }
  var cuts = List.filled(steps.size, end)
  for at in reverse 0..run.size {
    invariant cuts.size == steps.size and cuts[run.size] == end and steps[at].has(cuts[at])
    invariant every done in at..run.size {
      is_read_as(run[done], reading, cuts[done], cuts[done + 1], dictionary)
    }

    // Each arrival starts from an earlier one.
    arrival = steps[at + 1].get(cuts[at + 1]) else never
    cuts[at] = if run[at].kind == :punctuation { cuts[at + 1] } else { arrival.start }
  }

  List.filled_by(cuts.size, at => Cut { written: at, heard: cuts[at] })
}

fn starting_at(start: Size) -> Arrivals {
  Map.of_pairs([(start, Arrival { start, is_only_way: true })])
}

// Takes one more kanji, which has these readings.
fn advance(arrivals: Arrivals, readings: [List<Char>], reading: [Letter]) -> Arrivals {
  claim every end: Size {
    is_advanced(result, arrivals, SpecMap(), readings, reading, end)
  }

  var reached = Map<Size, Arrival>()
  for start, before in arrivals {
    invariant every end: Size {
      is_advanced(reached, arrivals, _rest, readings, reading, end)
    }

    arrive(edit reached, start, before.is_only_way, ends_from(start, readings, reading))
  }

  reached
}

// Two readings may take the same form, as ほん and ぼん do, and that's still one division.
pub fn ends_from(start: Size, readings: [List<Char>], reading: [Letter]) -> Set<Size> {
  claim every end: Size { result.has(end) == is_heard(readings, reading, start, end) }

  Set.of(readings.filter_map(sounds => sound_changes.end_of(sounds, reading, start)))
}

fn arrive(edit reached: Arrivals, start: Size, is_only_way: Bool, ends: Set<Size>) {
  claim every end: Size {
    if ends.has(end) {
      reached.get(end) == Arrival { start, is_only_way: is_only_way and not (old reached).has(end) }
    } else {
      reached.get(end) == (old reached).get(end)
    }
  }

  for end in ends {
    reached[end] = Arrival { start, is_only_way: is_only_way and not reached.has(end) }
  }
}

// The claims above are written in terms of these definitions, which are never compiled.

// Whether these cuts give each letter of the run one of its own readings.
pub spec fn is_division(
  cuts: [Cut],
  run: [Letter],
  reading: [Letter],
  start: Size,
  end: Size,
  dictionary: Dictionary,
) -> Bool {
  cuts.size == run.size + 1
    and cuts[0].heard == start
    and cuts[run.size].heard == end
    and (every at, cut in cuts { cut.written == at })
    and every at, letter in run {
      is_read_as(letter, reading, cuts[at].heard, cuts[at + 1].heard, dictionary)
    }
}

// Whether the cuts cross the whole run in order, with some of the reading for each piece that isn't
// punctuation.
pub spec fn gives_each_a_sound(cuts: [Cut], run: [Letter]) -> Bool {
  cuts.size > 0
    and cuts[0].written == 0
    and cuts[cuts.size - 1].written == run.size
    and (every at, cut in cuts {
      every earlier in 0..at {
        cuts[earlier].written < cut.written and cuts[earlier].heard <= cut.heard
      }
    })
    and every at in 1..cuts.size { has_sound(cuts[at - 1], cuts[at], run) }
}

spec fn has_sound(from: Cut, to: Cut, run: [Letter]) -> Bool {
  first = run.get(from.written) else return false
  if first.kind == :punctuation { to.written == from.written + 1 } else { from.heard < to.heard }
}

// The number of the run's divisions. It tries each place where the last letter could begin.
pub spec fn division_count(
  run: [Letter],
  reading: [Letter],
  start: Size,
  end: Size,
  dictionary: Dictionary,
) -> Int {
  decreases run.size
  claim result >= 0

  last = run.last() else return if start == end { 1 } else { 0 }
  range_list(0, end + 1)
    .sum(cut => if 0 <= cut <= end and is_read_as(last, reading, cut, end, dictionary) {
      division_count(run[..run.size - 1], reading, start, cut, dictionary)
    } else {
      0
    })
}

// A kanji is read as some form of a known reading. Punctuation inside a run has no sound.
pub spec fn is_read_as(
  letter: Letter,
  reading: [Letter],
  start: Size,
  end: Size,
  dictionary: Dictionary,
) -> Bool {
  if letter.kind == :punctuation { return start == end }
  is_heard(readings_of(dictionary, [letter]), reading, start, end)
}

spec fn is_heard(readings: [List<Char>], reading: [Letter], start: Size, end: Size) -> Bool {
  // Every real list is this short, but a program that imports the package has to be told so.
  reading.size <= Size.max_items()
    and any sounds in readings { sound_changes.end_of(sounds, reading, start) == end }
}
