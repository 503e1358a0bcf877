// What the search keeps true of its stops and routes.

part of anchoring

// The first stop is after the opening, and each other is after one run's anchor.
spec fn are_linked(stops: [Stop], outline: Outline, heard: [Letter]) -> Bool {
  lead_back(stops)
    and stops.size > 0
    and stops[0].runs_placed == 0
    and stops[0].next_start == outline.opening.size
    and matching.are_at(outline.opening, heard, 0)
    and every at in 1..stops.size {
      outline.runs.get(stops[at].runs_placed - 1) is some(run)
        and is_after_anchor(stops[at], run, heard)
    }
}

// Each stop's route is through one that's earlier in the list, the phrase and the reading.
spec fn lead_back(stops: [Stop]) -> Bool {
  every at in 1..stops.size {
    stop = stops[at]
    stop.route.through < at
      and stops[stop.route.through].runs_placed < stop.runs_placed
      and stops[stop.route.through].next_start < stop.run_end
  }
}

spec fn is_after_anchor(stop: Stop, run: Run, heard: [Letter]) -> Bool {
  matching.are_at(run.anchor, heard, stop.run_end)
    and stop.next_start == stop.run_end + run.anchor.size
}

spec fn is_final(stop: Stop, outline: Outline, heard: [Letter]) -> Bool {
  stop.runs_placed == outline.runs.size and stop.next_start == heard.size
}

spec fn ends_run(stop: Stop, run: Run, links: Tree, heard: [Letter]) -> Bool {
  is_after_anchor(stop, run, heard)
    and comes_before(stop.route, stop.run_end, links)
    and stop.runs_placed <= stop.run_end
}

// The tree has a node for each stop, ranked by its position. Each run takes up a letter or more, so
// that position also limits the stop's counts.
spec fn mirrors(links: Tree, stops: [Stop]) -> Bool {
  links.ranks.size == stops.size and every at, stop in stops {
    links.ranks[at] == stop.next_start
      and stop.runs_placed <= stop.next_start
      and is_within(stop.route.cost, stop.next_start)
  }
}

spec fn comes_before(route: Route, end: Int, links: Tree) -> Bool {
  route.through < links.ranks.size
    and links.ranks[route.through] < end
    and is_within(route.cost, end)
}

spec fn all_come_before(routes: Map<Size, Route>, links: Tree) -> Bool {
  every end, route in routes { comes_before(route, end, links) }
}

// A route may also be at its stop's own position, if it hasn't passed a kanji since.
spec fn all_reach(routes: Map<Size, Route>, links: Tree) -> Bool {
  every position, route in routes { comes_before(route, position + 1, links) }
}

spec fn ascend_from(first: Size, stops: [Stop]) -> Bool {
  every at in first..stops.size {
    every earlier in first..at { stops[earlier].next_start < stops[at].next_start }
  }
}

// There's a stop for each place up to `limit` where the run can end, from any of the open stops.
spec fn has_each_end(
  reached: [Stop],
  limit: Int,
  run: Run,
  stops: [Stop],
  first_open: Size,
  heard: [Letter],
) -> Bool {
  every open in first_open..stops.size {
    every end in 0..=limit {
      if can_span(run, stops[open].next_start, end, heard) {
        any stop in reached { stop.run_end == end }
      }
    }
  }
}

// This limit on the run at `at` rules out no way of reading the phrase.
spec fn loses_no_way(limit: Limit, runs: [Run], at: Int, heard: [Letter]) -> Bool {
  limit.max_cost is none and is_late_enough(limit.latest_end, runs, at, heard)
}

// If the run at `at` ends any later than this, the rest can't be read.
spec fn is_late_enough(latest: Int, runs: [Run], at: Int, heard: [Letter]) -> Bool {
  run = runs.get(at) else return false
  every end in 1..=heard.size {
    if matching.are_at(run.anchor, heard, end)
        and can_finish(runs, at + 1, end + run.anchor.size, heard) {
      end <= latest
    }
  }
}

// If the runs from `at` on can't be read from any position, nor can all of them.
proof fn no_way_past(runs: [Run], at: Size, heard: [Letter]) {
  // A program that imports the package has to be told this, when it proves the lemma again.
  require heard.size <= Size.max_items()
  require at <= runs.size, every start: Size { not can_finish(runs, at, start, heard) }
  decreases at

  claim every start: Size { not can_finish(runs, 0, start, heard) }

  if at > 0 { no_way_past(runs, at - 1, heard) }
}
