// Narrows the search for a long list, such as 「学校」「先生」…, whose reading leaves out the
// breaks.
//
// With no anchors between them, the runs could end almost anywhere, and trying each place takes
// quadratic time. But no placement is better than an ideal one, where known readings account for
// each run that the dictionary covers, and no other run starts with an odd sound. So if there are
// any of those, they're all that the search needs to find.
import ./costs { Cost, is_odd_start }
import ./dictionaries { Dictionary, entry_sizes, readings_of }
import ./division
import ./letters { Letter }
import ./limits { Limit, are_limits }
import ./outline { Outline, Run, describes }

// A shorter list is searched in full in about the time that it takes to try a shortcut.
const long_list = 32

pub fn has_long_list(runs: [Run]) -> Bool {
  var list_start = 0
  for at, run in runs {
    if not run.anchor.is_empty() { list_start = at + 1 }
    if at >= list_start + long_list { return true }
  }

  false
}

// Narrows the limits for any placement to those for an ideal one. Returns none if there can't be
// one.
pub fn ideal_limits(
  widest: [Limit],
  outline: Outline,
  written: [Letter],
  heard: [Letter],
  dictionary: Dictionary,
) -> List<Limit>? {
  proved require describes(outline, written, heard)
  proved require are_limits(widest, outline.runs, heard)
  claim if result is some(narrow) { are_limits(narrow, outline.runs, heard) }

  run_letters = outline.runs.map(run => written[run.start..run.end])
  covered = run_letters.map(run => is_covered(run, dictionary))

  // A covered run is as good as an anchor for limiting the runs before it.
  var limits = copy widest, next_start = heard.size
  for at, run in reverse outline.runs {
    end = min(limits[at].latest_end, next_start - run.anchor.size)
    if end <= 0 { return none }
    limits[at].latest_end = end
    next_start = if covered[at] {
      try latest_start(run_letters[at], end, heard, dictionary)
    } else {
      end - 1
    }
  }

  // Only the runs that aren't covered add to an ideal placement's cost.
  var unknown_runs = 0
  for at in 0..limits.size {
    if not covered[at] { unknown_runs += 1 }
    limits[at].max_cost = Cost { unknown_runs }
  }

  with_early_breaks(limits, covered, outline, heard)
}

// Says whether entries could account for this run, in some reading.
fn is_covered(run: [Letter], dictionary: Dictionary) -> Bool {
  var reached = Set.of([0])
  for at, letter in run {
    if not reached.has(at) { continue }
    for size in entry_sizes(dictionary, run[at..]) {
      if letter.kind == :punctuation or not readings_of(dictionary, run[at..at + size]).is_empty() {
        reached.add(at + size)
      }
    }
  }

  reached.has(run.size)
}

// Returns the last position from which known readings account for the run, and end it in time.
fn latest_start(run: [Letter], end: Size, heard: [Letter], dictionary: Dictionary) -> Size? {
  claim if result is some(start) { start < end }

  for start in reverse 0..end {
    if division.ends_of(run, heard, start, dictionary).any(each => each <= end) { return start }
  }

  none
}

// Where runs that aren't covered have only breaks between them, nothing says where they divide.
// It's enough to try those breaks as early as they can be, and one place later, which shows any
// tie.
fn with_early_breaks(
  take limits: List<Limit>,
  covered: [Bool],
  outline: Outline,
  heard: [Letter],
) -> List<Limit> {
  proved require are_limits(limits, outline.runs, heard) and covered.size == limits.size
  claim are_limits(result, outline.runs, heard)

  var start = outline.opening.size, starts_anywhere = false
  for at, run in outline.runs {
    ends_anywhere = run.anchor.is_empty() and not covered[at] and covered.get(at + 1) == false
    if ends_anywhere {
      // The first of these runs gets the one extra place, and that moves the others along too.
      if not starts_anywhere { start = next_likely_start(start, heard) }
      limits[at].latest_end = min(limits[at].latest_end, next_likely_start(start, heard))
    }

    starts_anywhere = ends_anywhere
    start = limits[at].latest_end + run.anchor.size
  }

  limits
}

// Returns the next position where a run could start without an odd sound, or the reading's end.
fn next_likely_start(after: Size, heard: [Letter]) -> Size {
  for at in after + 1..heard.size {
    if not is_odd_start(heard[at].key) { return at }
  }

  heard.size
}
