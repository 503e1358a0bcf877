// Divides a run's reading among its kanji, by their known readings.
import ./dictionaries { Dictionary }
import ./letters { Letter }
import ./sound_changes

// The run's letter at `letter` is read as the reading's letters from `start` up to `end`.
pub data Share { letter: Size, start: Size, end: Size }

// How the kanji so far can be read up to some position. `start` is where the last of them begins,
// and `is_only_way` says that no other division gets there.
data Arrival { start: Size, is_only_way: Bool }

// The positions in the reading where the kanji so far can end.
type Arrivals = Map<Size, Arrival>

// Returns each kanji's share of the reading from `start` up to `end`, or none if there are several
// ways to divide it, or no way. Punctuation inside the run gets no share.
pub fn divide(
  run: [Letter],
  reading: [Letter],
  start: Size,
  end: Size,
  dictionary: Dictionary,
) -> List<Share>? {
  var steps = List<(Size, Arrivals)>(), arrivals = starting_at(start)
  for at, letter in run {
    if letter.kind == :punctuation { continue }
    arrivals = advance(arrivals, dictionaries.readings_of(dictionary, letter.key), reading)
    steps.push((at, arrivals))
  }

  if not (try arrivals.get(end)).is_only_way { return none }
  var shares = List<Share>(), at = end
  for (letter, reached) in reverse steps {
    arrival = reached.get(at) else panic("each arrival starts from an earlier one")
    shares.push(Share { letter, start: arrival.start, end: at })
    at = arrival.start
  }

  shares.reversed()
}

// Returns the positions where the known readings let a run end, if it begins at `start`.
pub fn known_ends(
  run: [Letter],
  reading: [Letter],
  start: Size,
  dictionary: Dictionary,
) -> List<Size> {
  var arrivals = starting_at(start)
  for letter in run {
    if letter.kind == :punctuation { continue }
    arrivals = advance(arrivals, dictionaries.readings_of(dictionary, letter.key), reading)
    if arrivals.is_empty() { break }
  }

  arrivals.keys()
}

fn starting_at(start: Size) -> Arrivals {
  Map.of_pairs([(start, Arrival { start, is_only_way: true })])
}

// Takes one more kanji, which has these readings.
fn advance(arrivals: Arrivals, readings: [List<Char>], reading: [Letter]) -> Arrivals {
  var reached = Map<Size, Arrival>()
  for start, before in arrivals {
    // Two readings may take the same form, as ほん and ぼん do, and that's still one division.
    ends = Set.of(readings.filter_map(sounds => sound_changes.end_of(sounds, reading, start)))
    for end in ends {
      reached[end] = Arrival { start, is_only_way: before.is_only_way and not reached.has(end) }
    }
  }

  reached
}
