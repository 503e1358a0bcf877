// Narrows the search for a long list, such as 「学校」「先生」…, whose reading leaves out the
// breaks.
//
// With no anchors between them, the runs could end almost anywhere, and trying each place takes
// quadratic time. But no placement is better than an ideal one, where known readings account for
// each run that the dictionary covers, and no other run starts with an odd sound. So if there are
// any of those, they're all that the search needs to find.
import ./anchoring { is_odd_start }
import ./dictionaries { Dictionary, entry_sizes, readings_of }
import ./division
import ./letters { Letter }
import ./outline { Outline, Run, describes }

// For each run, how late it needs to end in an ideal placement, and how many of the runs so far are
// unknown there.
pub data Shortcut { latest_ends: List<Int>, unknown_runs: List<Size> }

// A shorter list is searched in full in about the time that it takes to try a shortcut.
const long_list = 32

pub fn has_long_list(runs: [Run]) -> Bool {
  var list_start = 0
  for at, run in runs {
    if not run.anchor.is_empty() { list_start = at + 1 }
    if at >= list_start + long_list { return true }
  }

  false
}

// `latest_ends` are the limits for any placement. Returns none if there can't be an ideal one.
pub fn find(
  outline: Outline,
  latest_ends: [Int],
  phrase: [Letter],
  reading: [Letter],
  dictionary: Dictionary,
) -> Shortcut? {
  proved require describes(outline, phrase, reading)
  proved require are_ends(latest_ends, outline, reading)
  claim if result is some(found) { are_ends(found.latest_ends, outline, reading) }

  written = outline.runs.map(run => phrase[run.start..run.end])
  covered = written.map(run => is_covered(run, dictionary))

  // A covered run is as good as an anchor for limiting the runs before it.
  var ends = copy latest_ends, limit = reading.size
  for at, run in reverse outline.runs {
    end = min(ends[at], limit - run.anchor.size)
    if end <= 0 { return none }
    ends[at] = end
    limit = if covered[at] {
      try latest_start(written[at], end, reading, dictionary)
    } else {
      end - 1
    }
  }

  var unknown_runs = List<Size>(), unknown = 0
  for is_known in covered {
    if not is_known { unknown += 1 }
    unknown_runs.push(unknown)
  }

  Shortcut { latest_ends: pack(ends, covered, outline, reading), unknown_runs }
}

// Says whether entries could account for this run, in some reading.
fn is_covered(run: [Letter], dictionary: Dictionary) -> Bool {
  var reached = Set.of([0])
  for at, letter in run {
    if not reached.has(at) { continue }
    for size in entry_sizes(dictionary, run[at..]) {
      if letter.kind == :punctuation or not readings_of(dictionary, run[at..at + size]).is_empty() {
        reached.add(at + size)
      }
    }
  }

  reached.has(run.size)
}

// Returns the last position from which known readings account for the run, and end it in time.
fn latest_start(run: [Letter], end: Size, reading: [Letter], dictionary: Dictionary) -> Size? {
  claim if result is some(start) { start < end }

  for start in reverse 0..end {
    if division.ends_of(run, reading, start, dictionary).any(each => each <= end) { return start }
  }

  none
}

// Where runs that aren't covered have only breaks between them, nothing says where they divide.
// It's enough to try those breaks as early as they can be, and one place later, which shows any
// tie.
fn pack(take ends: List<Int>, covered: [Bool], outline: Outline, reading: [Letter]) -> List<Int> {
  proved require are_ends(ends, outline, reading) and covered.size == ends.size
  claim are_ends(result, outline, reading)

  var start = outline.opening.size, has_slack = false
  for at, run in outline.runs {
    is_free = run.anchor.is_empty() and not covered[at] and covered.get(at + 1) == false
    if is_free {
      if not has_slack { start = next_start(start, reading) }
      ends[at] = min(ends[at], next_start(start, reading))
    }

    has_slack = is_free
    start = ends[at] + run.anchor.size
  }

  ends
}

// Returns the next position where a run could start without an odd sound, or the reading's end.
fn next_start(after: Size, reading: [Letter]) -> Size {
  for at in after + 1..reading.size {
    if not is_odd_start(reading[at].key) { return at }
  }

  reading.size
}

pub spec fn are_ends(ends: [Int], outline: Outline, reading: [Letter]) -> Bool {
  ends.size == outline.runs.size and every end in ends { 0 <= end <= reading.size }
}
