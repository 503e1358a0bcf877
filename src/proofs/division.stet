// Why the arrivals tell one division from several or none.

part of division

// Some way to `to` has its last entry start at `from`.
spec fn Search.leads_to(self, from: Cut, to: Cut) -> Bool {
  @reaches(@first, from) and @is_entry(from, to)
}

// The arrival is by an entry that starts by `at`. If it has found a second division, there is one.
spec fn Search.is_sound(self, arrival: Arrival?, to: Cut, at: Int) -> Bool {
  last = arrival else return true
  @leads_to(last.from, to)
    and last.from.written_at <= at
    and if last.is_only_way { @count(last.from) == 1 } else { @count(to) != 1 }
}

spec fn Search.are_sound(self, arrivals: Arrivals, written_at: Size, at: Int) -> Bool {
  every heard_at: Size {
    @is_sound(arrivals.get(heard_at), Cut { written_at, heard_at }, at)
  }
}

// The arrival has taken account of an entry that starts at `from`.
spec fn Search.covers(self, arrival: Arrival?, from: Cut) -> Bool {
  last = arrival else return false
  from.written_at <= last.from.written_at and (not last.is_only_way or @reaches(from, last.from))
}

spec fn Search.covers_as_much(self, arrival: Arrival?, earlier: Arrival?) -> Bool {
  every from: Cut {
    if @covers(earlier, from) { @covers(arrival, from) }
  }
}

// The arrivals cover each entry that starts by `at`.
spec fn Search.cover_up_to(self, at: Int, arrivals: Arrivals, written_at: Size) -> Bool {
  @cover_all_but(SpecMap(), at, arrivals, written_at)
}

// Of those that start right there, some may be `pending`.
spec fn Search.cover_all_but(
  self,
  pending: SpecMap<Size, Arrival>,
  at: Int,
  arrivals: Arrivals,
  written_at: Size,
) -> Bool {
  every from: Cut {
    every heard_at: Size {
      is_tried = from.written_at < at or (from.written_at == at and not pending.has(from.heard_at))
      if is_tried and @leads_to(from, Cut { written_at, heard_at }) {
        @covers(arrivals.get(heard_at), from)
      }
    }
  }
}

// There's an arrival if the run can be read this far, and it knows if it's the only division.
spec fn Search.is_settled(self, arrival: Arrival?, to: Cut) -> Bool {
  last = arrival else return @count(to) == 0 and not @reaches(@first, to)
  @reaches(@first, to)
    and last.is_only_way == (@count(to) == 1)
    and (to == @first or (@reaches(@first, last.from) and @is_piece(last.from, to)))
}

spec fn Search.are_settled(self, arrivals: Arrivals, written_at: Size) -> Bool {
  every heard_at: Size {
    @is_settled(arrivals.get(heard_at), Cut { written_at, heard_at })
  }
}

spec fn Search.is_settled_up_to(self, at: Int, steps: [Arrivals]) -> Bool {
  @first.written_at == 0
    and at < steps.size
    and every written_at in 0..=at { @are_settled(steps[written_at], written_at) }
}

// The search needn't try letters that no division gets to, or that aren't a listed word.
proof fn no_entry(search: Search, starts: Arrivals, reached: Arrivals, at: Size, to: Size) {
  require at < to <= search.run.size and search.are_settled(starts, at)
  require search.cover_up_to(at - 1, reached, to)
  require starts.is_empty()
    or (to > at + 1 and readings_of(search.dictionary, search.run[at..to]).is_empty())

  claim search.cover_up_to(at, reached, to)
}

proof fn settle_all(search: Search, arrivals: Arrivals, written_at: Size) {
  require written_at > search.first.written_at
    and search.are_sound(arrivals, written_at, written_at - 1)
  require search.cover_up_to(written_at - 1, arrivals, written_at)

  claim search.are_settled(arrivals, written_at)

  prove every heard_at: Size {
    search.is_settled(arrivals.get(heard_at), Cut { written_at, heard_at })
  } by {
    settle(search, arrivals.get(heard_at), Cut { written_at, heard_at })
  }
}

// Once every entry that could end here has been tried, the latest one is a piece.
proof fn settle(search: Search, arrival: Arrival?, to: Cut) {
  require to != search.first and search.is_sound(arrival, to, to.written_at - 1)
  require every from: Cut {
    if search.leads_to(from, to) { search.covers(arrival, from) }
  }

  claim search.is_settled(arrival, to)

  divides_if_reached(search, to)
  last = arrival else return

  // If smaller entries accounted for it, the last of those would start later still.
  prove search.is_piece(last.from, to)
  count_through(search, last.from, to)
}

// If there's one division up to `to`, any entries that lead there keep to its cuts.
proof fn on_the_only_way(search: Search, earlier: Cut, later: Cut, to: Cut) {
  require search.count(to) == 1 and earlier.written_at <= later.written_at
  require search.reaches(search.first, earlier) and search.reaches(earlier, to)
  require search.reaches(search.first, later) and search.reaches(later, to)
  decreases to.written_at

  claim search.count(later) == 1 and search.reaches(earlier, later)

  if later == to { return }
  ends_in_a_piece(search, search.first, to)
  prove every from: Cut {
    if search.reaches(search.first, from) and search.is_piece(from, to) {
      search.count(later) == 1 and search.reaches(earlier, later)
    }
  } by {
    // Both cuts lead to the start of the last piece, so it's enough to look that far.
    only_piece(search, later, from, to)
    only_piece(search, earlier, from, to)
    on_the_only_way(search, earlier, later, from)
  }
}

// If there's one division up to `to`, there's no way around the start of its last piece.
proof fn only_piece(search: Search, earlier: Cut, from: Cut, to: Cut) {
  require search.count(to) == 1 and search.is_piece(from, to) and earlier != to
  require search.reaches(search.first, earlier) and search.reaches(search.first, from)

  claim search.count(from) == 1 and search.reaches(earlier, to) == search.reaches(earlier, from)

  divides_if_reached(search, from)
  count_through(search, from, to)
  if not search.reaches(earlier, to) { return }
  ends_in_a_piece(search, earlier, to)
  prove every cut: Cut {
    if search.reaches(earlier, cut) and search.is_piece(cut, to) { cut == from }
  } by {
    join(search, search.first, earlier, cut)
    divides_if_reached(search, cut)
  }
}

proof fn join(search: Search, from: Cut, middle: Cut, to: Cut) {
  require search.reaches(from, middle) and search.reaches(middle, to)
  decreases to.written_at

  claim search.reaches(from, to)

  prove every cut: Cut {
    if search.is_entry(cut, to) and search.reaches(middle, cut) { search.reaches(from, cut) }
  } by {
    join(search, from, middle, cut)
  }
}

// The last entry is a piece, or can be divided until its last part is one.
proof fn ends_in_a_piece(search: Search, from: Cut, to: Cut) {
  require from != to and search.reaches(from, to)
  decreases to.written_at - from.written_at

  claim search.has_last_piece(from, to)

  prove every middle: Cut {
    if middle != from and search.reaches(from, middle) and search.is_entry(middle, to) {
      search.has_last_piece(from, to)
    }
  } by {
    ends_in_a_piece(search, middle, to)
    prove every cut: Cut {
      if search.reaches(middle, cut) { search.reaches(from, cut) }
    } by {
      join(search, from, middle, cut)
    }
  }
}

spec fn Search.has_last_piece(self, from: Cut, to: Cut) -> Bool {
  any cut: Cut { @reaches(from, cut) and @is_piece(cut, to) }
}

// Words that give way to smaller entries never leave a run with no division at all.
proof fn divides_if_reached(search: Search, to: Cut) {
  decreases to.written_at

  claim (search.count(to) > 0) == search.reaches(search.first, to)

  if to == search.first { return }
  prove every cut: Cut {
    if search.is_piece(cut, to) {
      search.count(cut) <= search.count(to)
        and (search.count(cut) > 0) == search.reaches(search.first, cut)
    }
  } by {
    divides_if_reached(search, cut)
    count_through(search, cut, to)
  }

  if search.reaches(search.first, to) { ends_in_a_piece(search, search.first, to) }
  if to.written_at > 0 {
    count_through(search, Cut { written_at: 0, heard_at: 0 }, to)
  }
}

// The number of divisions whose last piece starts at `from`.
spec fn Search.count_from(self, from: Cut, to: Cut) -> Int {
  if @is_piece(from, to) { @count(from) } else { 0 }
}

proof fn count_through(search: Search, from: Cut, to: Cut) {
  require to != search.first and from.written_at < to.written_at and from.heard_at <= to.heard_at

  claim search.count(to) >= search.count_from(from, to)
  claim (search.count(to) == search.count_from(from, to))
    == every other: Cut { other == from or search.count_from(other, to) == 0 }

  count_below(search, to.written_at, from, to)
}

proof fn count_below(search: Search, limit: Size, from: Cut, to: Cut) {
  require from.heard_at <= to.heard_at
  decreases limit

  spec own = if from.written_at < limit { search.count_from(from, to) } else { 0 }

  claim search.count_before(limit, to) >= own
  claim (search.count_before(limit, to) == own) == every other: Cut {
    other == from or other.written_at >= limit or search.count_from(other, to) == 0
  }

  if limit == 0 { return }
  written_at = limit - 1
  count_below(search, written_at, from, to)
  counts = range_list(0, to.heard_at + 1).map(heard_at => if 0 <= heard_at <= to.heard_at {
    search.count_from(Cut { written_at, heard_at }, to)
  } else {
    0
  })

  prove search.count_before(limit, to) == search.count_before(written_at, to) + counts.sum()
  one_term(counts, from.heard_at)
  prove every other: Cut {
    if other.written_at == written_at and search.is_piece(other, to) {
      counts[other.heard_at] == search.count(other)
    }
  }
}

proof fn one_term(counts: [Int], at: Int) {
  require 0 <= at < counts.size, every count in counts { count >= 0 }

  claim counts.sum() >= counts[at]
  claim (counts.sum() == counts[at]) == every other, count in counts { other == at or count == 0 }
}
