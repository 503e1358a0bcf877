// Finds where a phrase's anchors stand in its reading, which leaves each run with its part.
//
// The anchors may fit in a great many ways, so those are never listed. The search takes one run at
// a time, and keeps one stop for each position that the run can end at. A stop links to the last
// stop that all the best ways of reaching it went through. So the links from the final stop give
// exactly what the best ways agree on.
import ./ancestry { Tree }
import ./dictionaries { Dictionary }
import ./division
import ./letters { Letter }
import ./outline { Outline, Run }

// The runs from `first_run` to `last_run` are read as the letters from `start` up to `end`. If
// that's several runs, the anchors between them fit equally well in more than one way.
pub data Placement { first_run: Size, last_run: Size, start: Size, end: Size }

// What's unlikely about a way of placing the runs so far. It counts the runs that their known
// readings don't account for, and first of all those of them that start with an odd sound.
data Cost { odd_starts: Size = 0, unknown_runs: Size = 0 }

Cost is Ordered

// The best ways of reaching a position. `through` is the index of the last stop that they share.
data Route { cost: Cost, through: Size }

// The first `runs_placed` runs are behind us. The last of them ended at `run_end` in the reading,
// and its anchor ended at `next_start`.
data Stop { runs_placed: Size, run_end: Size, next_start: Size, route: Route }

// Returns none if the anchors don't fit the reading at all.
pub fn place(
  outline: Outline,
  phrase: [Letter],
  reading: [Letter],
  dictionary: Dictionary,
) -> List<Placement>? {
  if not letters.stand_at(outline.opening, reading, 0) { return none }
  latest_ends = try find_latest_ends(outline.runs, reading)
  origin = Route { cost: Cost {}, through: 0 }
  var stops: List<Stop> = [
    Stop { runs_placed: 0, run_end: 0, next_start: outline.opening.size, route: origin },
  ]

  var links = Tree(), first_open = 0
  for at, run in outline.runs {
    routes = known_routes(phrase[run.start..run.end], stops, links, first_open, reading, dictionary)
    reached = stops_after(run, latest_ends[at], routes, stops, links, first_open, reading)
    if reached.is_empty() { return none }
    first_open = stops.size
    for stop in reached { links.add_child(stop.route.through) }
    stops.append(reached)
  }

  last = stops.size - 1
  if stops[last].next_start != reading.size { return none }
  trace_back(stops, links, last)
}

// Returns how late each run can end and still leave room for the rest. Without that limit, each run
// of a long text would be tried against all of the reading that's left.
fn find_latest_ends(runs: [Run], reading: [Letter]) -> List<Int>? {
  var ends = List<Int>(), limit = reading.size
  for run in reverse runs {
    var end = limit - run.anchor.size
    while end > 0 and not letters.stand_at(run.anchor, reading, end) {
      decreases end

      end -= 1
    }

    if end <= 0 { return none }
    ends.push(end)
    limit = end - 1
  }

  ends.reversed()
}

// Returns the best route to each position where a run's known readings let it end, when it starts
// from any of the stops from `first_open` on.
fn known_routes(
  run: [Letter],
  stops: [Stop],
  links: Tree,
  first_open: Size,
  reading: [Letter],
  dictionary: Dictionary,
) -> Map<Size, Route> {
  var routes = Map<Size, Route>()
  for through in first_open..stops.size {
    stop = stops[through]
    for end in division.known_ends(run, reading, stop.next_start, dictionary) {
      routes[end] = better(Route { cost: stop.route.cost, through }, routes.get(end), links)
    }
  }

  routes
}

// Returns the stops that a run leads to, in order, when it starts from any of those from
// `first_open` on.
fn stops_after(
  run: Run,
  latest_end: Int,
  by_known_readings: Map<Size, Route>,
  stops: [Stop],
  links: Tree,
  first_open: Size,
  reading: [Letter],
) -> List<Stop> {
  runs_placed = stops[first_open].runs_placed + 1
  var reached = List<Stop>(), next = first_open

  // The best route if the run is read as whatever kana come next.
  var by_any_kana: Route? = none
  for at in stops[first_open].next_start..latest_end {
    if stops.get(next) is some(stop) and stop.next_start == at {
      route = Route { cost: with_unknown_run(stop.route.cost, reading[at]), through: next }
      by_any_kana = better(route, by_any_kana, links)
      next += 1
    }

    // A run is only ever read as kana.
    if reading[at].kind != :kana { by_any_kana = none }

    run_end = at + 1
    if by_any_kana is some(fallback) and letters.stand_at(run.anchor, reading, run_end) {
      route = better(fallback, by_known_readings.get(run_end), links)
      reached.push(Stop { runs_placed, run_end, next_start: run_end + run.anchor.size, route })
    }
  }

  reached
}

fn with_unknown_run(so_far: Cost, first: Letter) -> Cost {
  Cost {
    odd_starts: so_far.odd_starts + if is_odd_start(first.key) { 1 } else { 0 },
    unknown_runs: so_far.unknown_runs + 1,
  }
}

// These kana finish the sound before them, so a kanji's reading hardly ever begins with one.
fn is_odd_start(key: Char) -> Bool {
  key is 'ぁ' | 'ぃ' | 'ぅ' | 'ぇ' | 'ぉ' | 'ゃ' | 'ゅ' | 'ょ' | 'ゎ' | 'っ' | 'ん' | 'ー'
}

// If the two are equally good, the result stands for both.
fn better(route: Route, rival: Route?, links: Tree) -> Route {
  other = rival else return route
  if route.cost < other.cost { return route }
  if other.cost < route.cost { return other }
  Route { cost: route.cost, through: links.common_ancestor(route.through, other.through) }
}

fn trace_back(stops: [Stop], links: Tree, last: Size) -> List<Placement> {
  var placements = List<Placement>(), at = last
  while at > 0 {
    decreases at

    stop = stops[at]
    at = links.climb(at)
    before = stops[at]
    placements.push(Placement {
      first_run: before.runs_placed,
      last_run: stop.runs_placed - 1,
      start: before.next_start,
      end: stop.run_end,
    })
  }

  placements.reversed()
}
