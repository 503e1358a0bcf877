// Why the arrivals tell one division from several or none.

part of division

// There's an arrival wherever the run can end, and it knows if it's the only division.
spec fn counts_divisions(
  arrivals: Arrivals,
  run: [Letter],
  reading: [Letter],
  start: Size,
  dictionary: Dictionary,
) -> Bool {
  every end: Size {
    agrees(arrivals.get(end), division_count(run, reading, start, end, dictionary))
  }
}

spec fn agrees(arrival: Arrival?, count: Int) -> Bool {
  found = arrival else return count == 0
  if found.is_only_way { count == 1 } else { count > 1 }
}

// Each arrival after this letter comes from one before it.
spec fn leads_back(
  reached: Arrivals,
  arrivals: Arrivals,
  letter: Letter,
  reading: [Letter],
  dictionary: Dictionary,
) -> Bool {
  every end, arrival in reached {
    start = if letter.kind == :punctuation { end } else { arrival.start }
    arrivals.has(start) and is_read_as(letter, reading, start, end, dictionary)
  }
}

// `reached` is right about `end`, as far as the arrivals that aren't `pending` go.
spec fn is_advanced(
  reached: Arrivals,
  arrivals: Arrivals,
  pending: SpecMap<Size, Arrival>,
  readings: [List<Char>],
  reading: [Letter],
  end: Size,
) -> Bool {
  arrival = reached.get(end) else return every start: Size {
    not leads_to(end, start, arrivals, pending, readings, reading)
  }

  is_alone = every start: Size {
    start == arrival.start or not leads_to(end, start, arrivals, pending, readings, reading)
  }

  leads_to(end, arrival.start, arrivals, pending, readings, reading)
    and arrival.is_only_way == (is_alone and arrivals[arrival.start].is_only_way)
}

spec fn leads_to(
  end: Size,
  start: Size,
  arrivals: Arrivals,
  pending: SpecMap<Size, Arrival>,
  readings: [List<Char>],
  reading: [Letter],
) -> Bool {
  arrivals.has(start) and not pending.has(start) and is_heard(readings, reading, start, end)
}

proof fn one_more_letter(
  arrivals: Arrivals,
  reached: Arrivals,
  run: [Letter],
  reading: [Letter],
  start: Size,
  dictionary: Dictionary,
) {
  require run.size > 0

  spec last = run[run.size - 1]
  spec readings = readings_of(dictionary, [last])

  require counts_divisions(arrivals, run[..run.size - 1], reading, start, dictionary)
  require if last.kind == :punctuation {
    identical(reached, arrivals)
  } else {
    every end: Size {
      is_advanced(reached, arrivals, SpecMap(), readings, reading, end)
    }
  }

  claim counts_divisions(reached, run, reading, start, dictionary)
  claim leads_back(reached, arrivals, last, reading, dictionary)

  prove every end: Size {
    agrees(reached.get(end), division_count(run, reading, start, end, dictionary))
  } by {
    counts = range_list(0, end + 1)
      .map(cut => if 0 <= cut <= end and is_read_as(last, reading, cut, end, dictionary) {
        division_count(run[..run.size - 1], reading, start, cut, dictionary)
      } else {
        0
      })

    prove division_count(run, reading, start, end, dictionary) == counts.sum()
    if reached.get(end) is some(arrival) {
      one_term(counts, if last.kind == :punctuation { end } else { arrival.start })
    } else {
      one_term(counts, 0)
    }
  }
}

proof fn one_term(counts: [Int], at: Int) {
  require 0 <= at < counts.size, every count in counts { count >= 0 }

  claim counts.sum() >= counts[at]
  claim (counts.sum() == counts[at]) == every other, count in counts { other == at or count == 0 }
}
