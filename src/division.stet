// Divides a run's reading among its kanji and words, by their known readings.
//
// A word isn't a piece where smaller entries account for it, but that takes no search of its own.
// Entries are tried in the order that they start. So if a later one ends where a word did, and the
// way to it passes the word's start, it has only divided that word further.
import ./dictionaries { Dictionary, entry_sizes, readings_of }
import ./letters { Letter }
import ./sound_changes

// A place between two pieces, as a position in the run and one in the reading.
pub data Cut { written: Size, heard: Size }

// How the run can be read up to some cut. `from` is where the last piece begins, and `is_only_way`
// says that no other division gets there.
data Arrival { from: Cut, is_only_way: Bool }

// The positions in the reading where the letters so far can end.
type Arrivals = Map<Size, Arrival>

// Returns where to cut a run that's read from `start` up to `end`, including at both its ends.
// Returns none if there are several ways to divide it, or no way.
pub fn divide(
  run: [Letter],
  reading: [Letter],
  start: Size,
  end: Size,
  dictionary: Dictionary,
) -> List<Cut>? {
  claim (result is not none) == (division_count(run, reading, start, end, dictionary) == 1)
  claim if result is some(cuts) { is_division(cuts, run, reading, start, end, dictionary) }
  claim if result is some(cuts) { gives_each_a_sound(cuts, run) }

  var steps = List.filled(run.size + 1, Map<Size, Arrival>())
  steps[0][start] = Arrival { from: Cut { written: 0, heard: start }, is_only_way: true }
  for at in 0..run.size {
    if steps[at].is_empty() { continue }
    for size in entry_sizes(dictionary, run[at..]) {
      var reached = replace(edit steps[at + size], Map())
      advance(edit reached, steps, at, run[at..at + size], reading, dictionary)
      steps[at + size] = reached
    }
  }

  if not (try steps[run.size].get(end)).is_only_way { return none }
  trace_back(Cut { written: run.size, heard: end }, steps)
}

// Takes each arrival at `at` past these letters, as one entry.
fn advance(
  edit reached: Arrivals,
  steps: [Arrivals],
  at: Size,
  written: [Letter],
  reading: [Letter],
  dictionary: Dictionary,
) {
  readings = readings_of(dictionary, written)
  for start, before in steps[at] {
    from = Cut { written: at, heard: start }
    ends: List<Size> = if is_silent(written) {
      [start]
    } else {
      ends_from(start, readings, reading, is_word: written.size > 1)
    }

    for end in ends {
      is_only_way = before.is_only_way and replaces(from, reached.get(end), steps)
      reached[end] = Arrival { from, is_only_way }
    }
  }
}

// Punctuation inside a run has no sound.
fn is_silent(written: [Letter]) -> Bool { written is [letter] and letter.kind == :punctuation }

// An end is repeated if two readings take the same form, as ほん and ぼん do. That's still one
// division, since an arrival replaces itself.
pub fn ends_from(
  start: Size,
  readings: [List<Char>],
  reading: [Letter],
  is_word: Bool,
) -> List<Size> {
  claim every end: Size {
    result.has(end) == is_heard(readings, reading, start, end, is_word)
  }

  readings.filter_map(sounds => sound_changes.end_of(sounds, reading, start, is_word))
}

// Says whether the way through `from` leaves no rival, since it only divides the rival's last word.
fn replaces(from: Cut, rival: Arrival?, steps: [Arrivals]) -> Bool {
  other = rival else return true
  if not other.is_only_way { return false }
  var cut = from
  while cut.written > other.from.written {
    decreases cut.written

    cut = cut_before(cut, steps)
  }

  cut == other.from
}

fn trace_back(last: Cut, steps: [Arrivals]) -> List<Cut> {
  var cuts: List<Cut> = [last], cut = last
  while cut.written > 0 {
    decreases cut.written

    cut = cut_before(cut, steps)
    cuts.push(cut)
  }

  cuts.reversed()
}

fn cut_before(cut: Cut, steps: [Arrivals]) -> Cut {
  // As a plain `require`, this also shows `stet add` that the loops above end.
  require cut.written < steps.size
    and steps[cut.written].get(cut.heard) is some(arrival)
    and arrival.from.written < cut.written

  steps[cut.written][cut.heard].from
}

// The claims above are written in terms of these definitions, which are never compiled.

// Whether these cuts divide the whole run into pieces.
pub spec fn is_division(
  cuts: [Cut],
  run: [Letter],
  reading: [Letter],
  start: Size,
  end: Size,
  dictionary: Dictionary,
) -> Bool {
  cuts.first() == Cut { written: 0, heard: start }
    and cuts.last() == Cut { written: run.size, heard: end }
    and every at in 1..cuts.size { is_piece(cuts[at - 1], cuts[at], run, reading, dictionary) }
}

// Whether the cuts cross the whole run in order, with some of the reading for each piece that isn't
// punctuation.
pub spec fn gives_each_a_sound(cuts: [Cut], run: [Letter]) -> Bool {
  cuts.size > 0
    and cuts[0].written == 0
    and cuts[cuts.size - 1].written == run.size
    and (every at, cut in cuts {
      every earlier in 0..at {
        cuts[earlier].written < cut.written and cuts[earlier].heard <= cut.heard
      }
    })
    and every at in 1..cuts.size { has_sound(cuts[at - 1], cuts[at], run) }
}

spec fn has_sound(from: Cut, to: Cut, run: [Letter]) -> Bool {
  first = run.get(from.written) else return false
  if first.kind == :punctuation { to.written == from.written + 1 } else { from.heard < to.heard }
}

pub spec fn division_count(
  run: [Letter],
  reading: [Letter],
  start: Size,
  end: Size,
  dictionary: Dictionary,
) -> Int {
  first = Cut { written: 0, heard: start }
  count_between(first, Cut { written: run.size, heard: end }, run, reading, dictionary)
}

// The number of ways to divide what's between two cuts into pieces. It tries each place where the
// last piece could begin.
spec fn count_between(
  first: Cut,
  last: Cut,
  run: [Letter],
  reading: [Letter],
  dictionary: Dictionary,
) -> Int {
  decreases last.written
  claim result >= 0

  if first == last { return 1 }
  range_list(0, last.written).sum(written => range_list(0, last.heard + 1).sum(heard => {
    if not (0 <= written < last.written and 0 <= heard <= last.heard) { return 0 }
    cut = Cut { written, heard }
    if is_piece(cut, last, run, reading, dictionary) {
      count_between(first, cut, run, reading, dictionary)
    } else {
      0
    }
  }))
}

// An entry is a piece unless smaller ones account for the same letters and sounds.
spec fn is_piece(
  from: Cut,
  to: Cut,
  run: [Letter],
  reading: [Letter],
  dictionary: Dictionary,
) -> Bool {
  is_entry(from, to, run, reading, dictionary) and not any cut: Cut {
    cut != from
      and accounts_for(from, cut, run, reading, dictionary)
      and is_entry(cut, to, run, reading, dictionary)
  }
}

// Whether entries, one after another, lead from one cut to the other.
spec fn accounts_for(
  from: Cut,
  to: Cut,
  run: [Letter],
  reading: [Letter],
  dictionary: Dictionary,
) -> Bool {
  decreases to.written

  from == to or any cut: Cut {
    is_entry(cut, to, run, reading, dictionary)
      and accounts_for(from, cut, run, reading, dictionary)
  }
}

// Whether the letters between two cuts are a listed kanji or word that's read as some form of one
// of its readings, or are a silent mark.
spec fn is_entry(
  from: Cut,
  to: Cut,
  run: [Letter],
  reading: [Letter],
  dictionary: Dictionary,
) -> Bool {
  if not from.written < to.written <= run.size { return false }
  written = run[from.written..to.written]
  if is_silent(written) { return from.heard == to.heard }
  is_heard(
    readings_of(dictionary, written),
    reading,
    from.heard,
    to.heard,
    is_word: written.size > 1,
  )
}

spec fn is_heard(
  readings: [List<Char>],
  reading: [Letter],
  start: Size,
  end: Size,
  is_word: Bool,
) -> Bool {
  // Every real list is this short, but a program that imports the package has to be told so.
  reading.size <= Size.max_items()
    and any sounds in readings { sound_changes.end_of(sounds, reading, start, is_word) == end }
}
