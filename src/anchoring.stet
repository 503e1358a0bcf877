// Finds where a phrase's anchors stand in its reading, which leaves each run with its part.
//
// The anchors may fit in a great many ways, so those are never listed. The search takes one run at
// a time, and keeps one stop for each position that the run can end at. A stop links to the last
// stop that all the best ways of reaching it went through. So the links from the final stop give
// exactly what the best ways agree on.

part proofs/anchoring

import ./ancestry { Tree }
import ./costs { Cost, is_within, with_unknown_run }
import ./dictionaries { Dictionary, entry_sizes, readings_of }
import ./division
import ./letters { Letter }
import ./limits { Limit, are_limits }
import ./matching
import ./outline { Outline, Run, describes }
import ./shortcut

// The runs from `first_run` to `last_run` are read as the letters from `start` up to `end`. If
// that's several runs, the anchors or breaks between them fit equally well in more than one way.
pub data Placement { first_run: Size, last_run: Size, start: Size, end: Size }

pub fn is_ambiguous(placement: Placement) -> Bool { placement.first_run != placement.last_run }

// The best ways of reaching a position. `through` is the index of the last stop that they share.
data Route { cost: Cost, through: Size }

// The first `runs_placed` runs are behind us. The last of them ended at `run_end` in the reading,
// and its anchor ended at `next_start`.
data Stop { runs_placed: Size, run_end: Size, next_start: Size, route: Route }

// Returns none if the anchors don't fit the reading at all.
pub fn place(
  outline: Outline,
  written: [Letter],
  heard: [Letter],
  dictionary: Dictionary,
) -> List<Placement>? {
  proved require describes(outline, written, heard)
  claim (result is not none) == can_be_read(outline, heard)
  claim if result is some(placements) { fit(placements, outline, heard) }

  if not matching.stand_at(outline.opening, heard, 0) { return none }
  widest = try widest_limits(outline.runs, heard)
  if shortcut.has_long_list(outline.runs)
      and shortcut.ideal_limits(widest, outline, written, heard, dictionary) is some(narrow)
      and search(narrow, outline, written, heard, dictionary) is some(ideal) {
    return ideal
  }

  search(widest, outline, written, heard, dictionary)
}

// Returns what the best ways within these limits agree on, or none if there's no way within them.
fn search(
  limits: [Limit],
  outline: Outline,
  written: [Letter],
  heard: [Letter],
  dictionary: Dictionary,
) -> List<Placement>? {
  spec tries_all = every at, limit in limits { loses_no_way(limit, outline.runs, at, heard) }

  proved require describes(outline, written, heard) and matching.are_at(outline.opening, heard, 0)
  proved require are_limits(limits, outline.runs, heard)
  claim if result is some(placements) {
    can_be_read(outline, heard) and fit(placements, outline, heard)
  }

  claim if result is none and tries_all { not can_be_read(outline, heard) }

  origin = Route { cost: Cost {}, through: 0 }
  var stops: List<Stop> = [
    Stop { runs_placed: 0, run_end: 0, next_start: outline.opening.size, route: origin },
  ]

  var links = Tree(proof_only(outline.opening.size)), first_open = 0
  for at, run in outline.runs {
    invariant are_linked(stops, outline, heard) and mirrors(links, stops)
    invariant 0 <= first_open < stops.size and stops[first_open].runs_placed == at
    invariant every stop in stops { stop.runs_placed <= at }

    // If the phrase can be read at all, it can be read on from an open stop.
    spec can_go_on = any open in first_open..stops.size {
      can_finish(outline.runs, at, stops[open].next_start, heard)
    }

    invariant if can_go_on { can_be_read(outline, heard) }
    invariant if tries_all and can_be_read(outline, heard) { can_go_on }

    Limit { latest_end, max_cost } = limits[at]
    routes = known_routes(written[run.start..run.end], stops, links, first_open, heard, dictionary)
    var reached = stops_after(run, latest_end, routes, stops, links, first_open, heard)
    if max_cost is some(most) { reached.retain(stop => stop.route.cost <= most) }

    spec can_still = any stop in reached {
      can_finish(outline.runs, at + 1, stop.next_start, heard)
    }

    prove if can_still { can_be_read(outline, heard) }

    // Only a search that tries every way is sure to keep one that can be finished.
    prove if tries_all and can_be_read(outline, heard) { can_still }
    if reached.is_empty() { return none }
    first_open = stops.size
    link(edit links, reached)
    stops.append(reached)
  }

  last = stops.size - 1
  if stops[last].next_start != heard.size { return none }
  trace_back(stops, last, proof_only(outline), proof_only(heard))
}

fn link(edit links: Tree, reached: [Stop]) {
  proved require every stop in reached { comes_before(stop.route, stop.next_start, links) }
  claim links.ranks == old links.ranks + reached.map(stop => stop.next_start)

  for stop in reached {
    links.add_child(stop.route.through, proof_only(stop.next_start))
  }
}

// Lets each run end as late as it can and still leave room for the rest. Without that limit, each
// run of a long text would be tried against all of the reading that's left.
fn widest_limits(runs: [Run], heard: [Letter]) -> List<Limit>? {
  claim if result is some(widest) { are_limits(widest, runs, heard) }
  claim if result is some(widest) {
    every at, limit in widest { loses_no_way(limit, runs, at, heard) }
  }

  claim if result is none {
    every start: Size { not can_finish(runs, 0, start, heard) }
  }

  var limits = List.filled(runs.size, Limit { latest_end: heard.size })
  var latest_start = heard.size
  for at, run in reverse runs {
    invariant every start: Size {
      if can_finish(runs, at, start, heard) { start <= latest_start }
    }

    var end = latest_start - run.anchor.size
    while end > 0 and not matching.stand_at(run.anchor, heard, end) {
      decreases end

      end -= 1
    }

    proof if end <= 0 { no_way_past(runs, at, heard) }
    if end <= 0 { return none }
    limits[at].latest_end = end
    latest_start = end - 1
  }

  limits
}

// Returns the best route to each position where a run's known readings let it end, when it starts
// from any of the stops from `first_open` on.
fn known_routes(
  run: [Letter],
  stops: [Stop],
  links: Tree,
  first_open: Size,
  heard: [Letter],
  dictionary: Dictionary,
) -> Map<Size, Route> {
  proved require mirrors(links, stops) and run.any(letter => letter.kind != :punctuation)
  claim all_come_before(result, links)

  // There's a map of routes for each position in the run.
  var steps = List.filled(run.size + 1, Map<Size, Route>())
  for through in first_open..stops.size {
    invariant steps.size == run.size + 1 and all_reach(steps[0], links)
    invariant every later in 1..steps.size { all_come_before(steps[later], links) }

    steps[0][stops[through].next_start] = Route { cost: stops[through].route.cost, through }
  }

  // The stops advance together, so that the work after two of them meet is only done once.
  for at, letter in run {
    invariant steps.size == run.size + 1 and all_reach(steps[at], links)
    invariant every later in at + 1..steps.size { all_come_before(steps[later], links) }
    invariant all_come_before(steps[at], links)
      or every done in 0..at { run[done].kind == :punctuation }

    routes = replace(edit steps[at], Map())
    if letter.kind == :punctuation {
      steps[at + 1] = routes
    } else if not routes.is_empty() {
      for size in entry_sizes(dictionary, run[at..]) {
        invariant steps.size == run.size + 1
        invariant every later in at + 1..steps.size { all_come_before(steps[later], links) }

        advance(edit steps[at + size], routes, run[at..at + size], heard, links, dictionary)
      }
    }
  }

  replace(edit steps[run.size], Map())
}

// Takes each route past these letters, as one entry.
fn advance(
  edit reached: Map<Size, Route>,
  routes: Map<Size, Route>,
  written: [Letter],
  heard: [Letter],
  links: Tree,
  dictionary: Dictionary,
) {
  proved require all_reach(routes, links) and all_come_before(reached, links)
  claim all_come_before(reached, links)

  readings = readings_of(dictionary, written)
  for start, route in routes {
    invariant all_come_before(reached, links)

    for end in division.ends_from(start, written, readings, heard) {
      if edit reached.get(end) is some(best) {
        best = better(route, best, links)
      } else {
        reached[end] = route
      }
    }
  }
}

// Returns the stops that a run leads to, in order, when it starts from any of those from
// `first_open` on.
fn stops_after(
  run: Run,
  latest_end: Int,
  by_known_readings: Map<Size, Route>,
  stops: [Stop],
  links: Tree,
  first_open: Size,
  heard: [Letter],
) -> List<Stop> {
  proved require first_open < stops.size and latest_end <= heard.size
  proved require mirrors(links, stops) and all_come_before(by_known_readings, links)
  proved require ascend_from(first_open, stops)
  claim every stop in result {
    stop.runs_placed == stops[first_open].runs_placed + 1 and ends_run(stop, run, links, heard)
  }

  claim ascend_from(0, result)
  claim every stop in result {
    any open in first_open..stops.size {
      can_span(run, stops[open].next_start, stop.run_end, heard)
    }
  }

  claim has_each_end(result, latest_end, run, stops, first_open, heard)

  runs_placed = stops[first_open].runs_placed + 1
  var reached = List<Stop>(), next = first_open

  // The best route if the run is read as whatever kana come next.
  var by_any_kana: Route? = none
  for at in stops[first_open].next_start..latest_end {
    invariant if by_any_kana is some(route) { comes_before(route, at, links) }
    invariant every stop in reached {
      stop.runs_placed == runs_placed and ends_run(stop, run, links, heard)
    }

    invariant every open in first_open..stops.size {
      (open < next) == (stops[open].next_start < at)
    }

    invariant (by_any_kana is not none)
      == any open in first_open..next { are_kana(heard, stops[open].next_start, at) }
    invariant ascend_from(0, reached) and every stop in reached { stop.run_end <= at }

    // No place where the run could end has been missed.
    invariant has_each_end(reached, at, run, stops, first_open, heard)

    if stops.get(next) is some(stop) and stop.next_start == at {
      route = Route { cost: with_unknown_run(stop.route.cost, heard[at]), through: next }
      by_any_kana = better(route, by_any_kana, links)
      next += 1
    }

    // A run is only ever read as kana.
    if heard[at].kind != :kana {
      if next == stops.size { break }  // No stop is left to start again from.
      by_any_kana = none
    }

    run_end = at + 1
    if by_any_kana is some(fallback) and matching.stand_at(run.anchor, heard, run_end) {
      route = better(fallback, by_known_readings.get(run_end), links)
      reached.push(Stop { runs_placed, run_end, next_start: run_end + run.anchor.size, route })
    }
  }

  reached
}

// If the two are equally good, the result stands for both.
fn better(route: Route, rival: Route?, links: Tree) -> Route {
  proved require route.through < links.ranks.size
  proved require if rival is some(other) { other.through < links.ranks.size }

  other = rival else return route
  if route.cost < other.cost { return route }
  if other.cost < route.cost { return other }
  Route { cost: route.cost, through: links.common_ancestor(route.through, other.through) }
}

fn trace_back(
  stops: [Stop],
  last: Size,
  outline: ProofOnly<Outline>,
  heard: ProofOnly<List<Letter>>,
) -> List<Placement> {
  proved require are_linked(stops, outline, heard)
  proved require last < stops.size and is_final(stops[last], outline, heard)
  claim fit(result, outline, heard)

  var placements = List<Placement>(), at = last
  while at > 0 {
    invariant fit_after(
      stops[at].runs_placed,
      stops[at].next_start,
      placements.reversed(),
      outline,
      heard,
    )
    decreases at

    stop = stops[at]
    at = stop_before(stop, at)
    before = stops[at]
    placements.push(Placement {
      first_run: before.runs_placed,
      last_run: stop.runs_placed - 1,
      start: before.next_start,
      end: stop.run_end,
    })
  }

  placements.reversed()
}

fn stop_before(stop: Stop, at: Size) -> Size {
  // As a plain `require`, this also shows `stet add` that the loop above ends.
  require stop.route.through < at

  stop.route.through
}

// The claims above are written in terms of these definitions, which are never compiled.

// Whether there's any way to read the phrase like this, with some kana for each run.
pub spec fn can_be_read(outline: Outline, heard: [Letter]) -> Bool {
  matching.are_at(outline.opening, heard, 0)
    and can_finish(outline.runs, 0, outline.opening.size, heard)
}

// Whether the runs from `at` on can be read as the reading from `start` on.
spec fn can_finish(runs: [Run], at: Int, start: Int, heard: [Letter]) -> Bool {
  decreases runs.size - at

  run = runs.get(at) else return start == heard.size
  any end in 0..=heard.size {
    can_span(run, start, end, heard) and can_finish(runs, at + 1, end + run.anchor.size, heard)
  }
}

spec fn can_span(run: Run, start: Int, end: Int, heard: [Letter]) -> Bool {
  are_kana(heard, start, end) and matching.are_at(run.anchor, heard, end)
}

spec fn are_kana(heard: [Letter], start: Int, end: Int) -> Bool {
  0 <= start < end <= heard.size and every at in start..end { heard[at].kind == :kana }
}

// The reading is the phrase's opening, and then each placement's part followed by its anchor. The
// placements have each run once, in order.
pub spec fn fit(placements: [Placement], outline: Outline, heard: [Letter]) -> Bool {
  matching.are_at(outline.opening, heard, 0)
    and fit_after(0, outline.opening.size, placements, outline, heard)
}

spec fn fit_after(
  runs_placed: Int,
  start: Int,
  placements: [Placement],
  outline: Outline,
  heard: [Letter],
) -> Bool {
  comes_next(placements.get(0), runs_placed, start, outline, heard)
    and every at, placement in placements {
      placement.first_run <= placement.last_run < outline.runs.size
        and placement.start < placement.end
        and matching.are_at(outline.runs[placement.last_run].anchor, heard, placement.end)
        and comes_next(
          placements.get(at + 1),
          placement.last_run + 1,
          placement.end + outline.runs[placement.last_run].anchor.size,
          outline,
          heard,
        )
    }
}

// This placement starts right here, or there's none and nothing is left.
spec fn comes_next(
  next: Placement?,
  runs_placed: Int,
  start: Int,
  outline: Outline,
  heard: [Letter],
) -> Bool {
  placement = next else return runs_placed == outline.runs.size and start == heard.size
  placement.first_run == runs_placed and placement.start == start
}
