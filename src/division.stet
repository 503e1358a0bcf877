// Divides a run's reading among its kanji and words, by their known readings.
//
// A word isn't a piece where smaller entries account for it, but that takes no search of its own.
// Entries are tried in the order that they start. So if a later one ends where a word did, and the
// way to it passes the word's start, it has only divided that word further.

part proofs/division

import ./dictionaries { Dictionary, entry_sizes, readings_of }
import ./full_size_ke { kana_ke, may_be_the_kana, undecided_ke }
import ./letters { Letter }
import ./sound_changes

// A place between two pieces, as a position in the run and one in the reading.
pub data Cut { written_at: Size, heard_at: Size }

// How the run can be read up to some cut. `from` is where the last piece begins, and `is_only_way`
// says that no other division gets there.
data Arrival { from: Cut, is_only_way: Bool }

// The positions in the reading where the letters so far can end.
type Arrivals = Map<Size, Arrival>

// A run that's being divided, from the cut at its start.
data Search { run: [Letter], heard: [Letter], dictionary: read Dictionary, first: Cut }

// Returns where to cut a run that's read from `start` up to `end`, including at both its ends.
// Returns none if there are several ways to divide it, or no way.
pub fn divide(
  run: [Letter],
  heard: [Letter],
  start: Size,
  end: Size,
  dictionary: Dictionary,
) -> List<Cut>? {
  claim (result is not none) == (division_count(run, heard, start, end, dictionary) == 1)
  claim if result is some(cuts) { is_division(cuts, run, heard, start, end, dictionary) }
  claim if result is some(cuts) { gives_each_a_sound(cuts, run) }

  search = Search { run, heard, dictionary, first: Cut { written_at: 0, heard_at: start } }
  steps = search.find_arrivals()
  if not (try steps[run.size].get(end)).is_only_way { return none }
  search.trace_back(Cut { written_at: run.size, heard_at: end }, steps)
}

// Returns each position where known readings let a run end, in one way or several.
pub fn ends_of(run: [Letter], heard: [Letter], start: Size, dictionary: Dictionary) -> List<Size> {
  search = Search { run, heard, dictionary, first: Cut { written_at: 0, heard_at: start } }
  search.find_arrivals()[run.size].keys()
}

// Returns the arrivals at each position in the run.
fn Search.find_arrivals(self) -> List<Arrivals> {
  proved require @first.written_at == 0
  claim @is_settled_up_to(@run.size, result)

  var steps = List.filled(@run.size + 1, Map<Size, Arrival>())
  steps[0][@first.heard_at] = Arrival { from: @first, is_only_way: true }
  for at in 0..@run.size {
    invariant steps.size == @run.size + 1 and @is_settled_up_to(at, steps)
    invariant every to in at + 1..steps.size { @are_sound(steps[to], to, at) }
    invariant every to in at + 1..steps.size { @cover_up_to(at - 1, steps[to], to) }

    sizes: List<Size> = if steps[at].is_empty() { [] } else { entry_sizes(@dictionary, @run[at..]) }
    for done, size in sizes {
      invariant steps.size == @run.size + 1 and @is_settled_up_to(at, steps)
      invariant every to in at + 1..steps.size { @are_sound(steps[to], to, at) }
      invariant every to in at + 1..steps.size { @cover_up_to(at - 1, steps[to], to) }
      invariant every tried in sizes[..done] { @cover_up_to(at, steps[at + tried], at + tried) }

      reached = replace(edit steps[at + size], Map())
      steps[at + size] = @advance(reached, at, at + size, steps)
    }

    prove every to in at + 1..steps.size { @cover_up_to(at, steps[to], to) } by {
      if not sizes.has(to - at) {
        prove @run[at..][..to - at] == @run[at..to]
        no_entry(self, steps[at], steps[to], at, to)
      }
    }

    proof settle_all(self, steps[at + 1], at + 1)
  }

  steps
}

// Takes each arrival at `at` past the letters up to `to`, as one entry.
fn Search.advance(self, take reached: Arrivals, at: Size, to: Size, steps: [Arrivals]) -> Arrivals {
  proved require at < to <= @run.size and @is_settled_up_to(at, steps)
  proved require @are_sound(reached, to, at) and @cover_up_to(at - 1, reached, to)
  claim @are_sound(result, to, at) and @cover_up_to(at, result, to)

  written = @run[at..to]
  readings = readings_of(@dictionary, written)
  arrivals = steps[at]
  for start, arrival in arrivals {
    invariant @are_sound(reached, to, at) and @cover_all_but(_rest, at, reached, to)

    from = Cut { written_at: at, heard_at: start }
    ends: List<Size> = if is_silent(written) {
      [start]
    } else {
      ends_from(start, written, readings, @heard)
    }

    prove every heard_at: Size {
      ends.has(heard_at) == @leads_to(from, Cut { written_at: to, heard_at })
    }

    spec before = reached
    for done, end in ends {
      invariant @are_sound(reached, to, at)
      invariant every heard_at: Size {
        @covers_as_much(reached.get(heard_at), before.get(heard_at))
      }

      invariant every heard_at in ends[..done] { @covers(reached.get(heard_at), from) }

      reached[end] = @arrive(
        from,
        arrival,
        proof_only(Cut { written_at: to, heard_at: end }),
        reached.get(end),
        steps,
      )
    }
  }

  reached
}

// Punctuation inside a run has no sound.
fn is_silent(written: [Letter]) -> Bool { written is [letter] and letter.kind == :punctuation }

// Returns where one entry's letters can end in the reading, given what's listed for them.
//
// An end is repeated if two readings take the same form, as ほん and ぼん do. That's still one
// division, since an arrival replaces itself.
pub fn ends_from(
  start: Size,
  written: [Letter],
  listed: [List<Char>],
  heard: [Letter],
) -> List<Size> {
  claim every end: Size {
    result.has(end) == is_heard(written, listed, heard, start, end)
  }

  is_word = written.size > 1
  var ends = listed.filter_map(sounds => sound_changes.end_of(sounds, heard, start, is_word))
  if may_be_the_kana(written) and sound_changes.end_of([kana_ke], heard, start) is some(end) {
    ends.push(end)
  }

  ends
}

// An earlier arrival is no second way if the new one passes its start, and so just divides its
// word.
fn Search.arrive(
  self,
  from: Cut,
  so_far: Arrival,
  to: ProofOnly<Cut>,
  earlier: Arrival?,
  steps: [Arrivals],
) -> Arrival {
  proved require @is_settled_up_to(from.written_at, steps) and @leads_to(from, to)
  proved require steps[from.written_at].get(from.heard_at) == so_far
  proved require @is_sound(earlier, to, from.written_at)
  claim @is_sound(result, to, from.written_at)
  claim @covers(result, from) and @covers_as_much(result, earlier)

  is_only_way = so_far.is_only_way
    and if earlier is some(rival) {
      rival.is_only_way and @passes(rival.from, from, steps)
    } else {
      true
    }

  spec other = earlier?.from else from
  proof if @count(to) == 1 { on_the_only_way(self, other, from, to) }
  prove every cut: Cut {
    if is_only_way and @reaches(cut, other) { @reaches(cut, from) }
  } by {
    join(self, cut, other, from)
  }

  Arrival { from, is_only_way }
}

// Says whether the only way to `last` has this cut.
fn Search.passes(self, wanted: Cut, last: Cut, steps: [Arrivals]) -> Bool {
  proved require @is_settled_up_to(last.written_at, steps)
  proved require @count(last) == 1 and @reaches(@first, wanted)
  claim result == @reaches(wanted, last)

  var cut = last
  while cut.written_at > wanted.written_at {
    invariant cut.written_at <= last.written_at and @count(cut) == 1
    invariant @reaches(wanted, cut) == @reaches(wanted, last)
    decreases cut.written_at

    before = cut_before(cut, steps)
    proof only_piece(self, wanted, before, cut)
    cut = before
  }

  cut == wanted
}

fn Search.trace_back(self, last: Cut, steps: [Arrivals]) -> List<Cut> {
  proved require @is_settled_up_to(last.written_at, steps) and @reaches(@first, last)
  claim result.first() == @first and result.last() == last
  claim every at in 1..result.size { @is_piece(result[at - 1], result[at]) }
  claim ascend(result)

  var cuts: List<Cut> = [last], cut = last
  while cut.written_at > 0 {
    invariant cut.written_at <= last.written_at and @reaches(@first, cut)
    invariant cuts.first() == last and cuts.last() == cut
    invariant every at in 1..cuts.size { @is_piece(cuts[at], cuts[at - 1]) }
    invariant every at, each in cuts {
      every later in cuts[..at] { precedes(each, later) }
    }

    decreases cut.written_at

    cut = cut_before(cut, steps)
    cuts.push(cut)
  }

  cuts.reversed()
}

fn cut_before(cut: Cut, steps: [Arrivals]) -> Cut {
  // As a plain `require`, this also shows `stet add` that the loops above end.
  require cut.written_at < steps.size
    and steps[cut.written_at].get(cut.heard_at) is some(arrival)
    and arrival.from.written_at < cut.written_at

  steps[cut.written_at][cut.heard_at].from
}

// The claims above are written in terms of these definitions, which are never compiled.

// Whether these cuts divide the whole run into pieces.
pub spec fn is_division(
  cuts: [Cut],
  run: [Letter],
  heard: [Letter],
  start: Size,
  end: Size,
  dictionary: Dictionary,
) -> Bool {
  search = Search { run, heard, dictionary, first: Cut { written_at: 0, heard_at: start } }
  cuts.first() == search.first
    and cuts.last() == Cut { written_at: run.size, heard_at: end }
    and every at in 1..cuts.size { search.is_piece(cuts[at - 1], cuts[at]) }
}

// Whether the cuts cross the whole run in order, with some of the reading for each piece that isn't
// punctuation.
pub spec fn gives_each_a_sound(cuts: [Cut], run: [Letter]) -> Bool {
  cuts.size > 0
    and cuts[0].written_at == 0
    and cuts[cuts.size - 1].written_at == run.size
    and ascend(cuts)
    and every at in 1..cuts.size { has_sound(cuts[at - 1], cuts[at], run) }
}

spec fn ascend(cuts: [Cut]) -> Bool {
  every at, cut in cuts {
    every earlier in 0..at { precedes(cuts[earlier], cut) }
  }
}

spec fn precedes(from: Cut, to: Cut) -> Bool {
  from.written_at < to.written_at and from.heard_at <= to.heard_at
}

spec fn has_sound(from: Cut, to: Cut, run: [Letter]) -> Bool {
  first = run.get(from.written_at) else return false
  if first.kind == :punctuation {
    to.written_at == from.written_at + 1
  } else {
    from.heard_at < to.heard_at
  }
}

pub spec fn division_count(
  run: [Letter],
  heard: [Letter],
  start: Size,
  end: Size,
  dictionary: Dictionary,
) -> Int {
  search = Search { run, heard, dictionary, first: Cut { written_at: 0, heard_at: start } }
  search.count(Cut { written_at: run.size, heard_at: end })
}

// The number of ways to divide the run up to this cut.
spec fn Search.count(self, to: Cut) -> Int {
  if to == @first { 1 } else { @count_before(to.written_at, to) }
}

// The number of those whose last piece begins before `limit`. It tries each place where that could
// be.
spec fn Search.count_before(self, limit: Size, to: Cut) -> Int {
  decreases limit
  claim result >= 0

  if limit == 0 { return 0 }
  written_at = limit - 1
  @count_before(written_at, to) + range_list(0, to.heard_at + 1).sum(heard_at => {
    if 0 <= heard_at <= to.heard_at and @is_piece(Cut { written_at, heard_at }, to) {
      from = Cut { written_at, heard_at }
      if from == @first { 1 } else { @count_before(written_at, from) }
    } else {
      0
    }
  })
}

// An entry is a piece unless smaller ones account for the same letters and sounds.
spec fn Search.is_piece(self, from: Cut, to: Cut) -> Bool {
  @is_entry(from, to)
    and not any cut: Cut { cut != from and @reaches(from, cut) and @is_entry(cut, to) }
}

// Whether entries, one after another, lead from one cut to the other.
spec fn Search.reaches(self, from: Cut, to: Cut) -> Bool {
  decreases to.written_at
  claim if result { from == to or from.written_at < to.written_at }

  from == to or any cut: Cut { @is_entry(cut, to) and @reaches(from, cut) }
}

// Whether what's between two cuts is a silent mark, or else a listed kanji or word with some form
// of one of its readings.
spec fn Search.is_entry(self, from: Cut, to: Cut) -> Bool {
  claim if result { precedes(from, to) and has_sound(from, to, @run) }

  if not from.written_at < to.written_at <= @run.size { return false }
  written = @run[from.written_at..to.written_at]
  if is_silent(written) { return from.heard_at == to.heard_at }
  readings = readings_of(@dictionary, written)
  is_heard(written, readings, @heard, from.heard_at, to.heard_at)
}

// Whether the reading has some form of a listed reading here, or of け for an undecided ケ on its
// own.
spec fn is_heard(
  written: [Letter],
  listed: [List<Char>],
  heard: [Letter],
  start: Size,
  end: Size,
) -> Bool {
  // Every real list is this short, but a program that imports the package has to be told so.
  if heard.size > Size.max_items() { return false }
  is_undecided = written.size == 1 and written[0].key == undecided_ke
  (is_undecided and sound_changes.end_of(['け'], heard, start) == end) or any sounds in listed {
    sounds.size <= Size.max_items()
      and sound_changes.end_of(sounds, heard, start, is_word: written.size > 1) == end
  }
}
