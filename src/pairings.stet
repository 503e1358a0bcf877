// Pairs each piece of a run, or each stretch that can't be divided, with its part of the reading.
import ./anchoring { Placement, fit, is_ambiguous }
import ./dictionaries { Dictionary }
import ./division { Cut }
import ./learner { KnownKanji }
import ./letters { Letter, are_in_order, is_break }
import ./outline { Outline, describes, is_anchor, needs_reading, run_start }
import ./segments { Pairing, Span, are_ascending }

pub fn pair_all(
  placements: [Placement],
  outline: Outline,
  written: [Letter],
  heard: [Letter],
  dictionary: Dictionary,
  known: KnownKanji,
) -> List<Pairing> {
  proved require are_in_order(written) and are_in_order(heard)
  proved require describes(outline, written, heard) and fit(placements, outline, heard)
  claim are_within(result, written, heard)
  claim every pairing in result { is_marked_if_new(pairing, written, known) }
  claim every letter in written {
    if needs_reading(letter, heard) { is_paired(letter, result) }
  }

  claim every placement in placements {
    follows_division(result, placement, outline, written, heard, dictionary)
  }

  claim if not placements.any(is_ambiguous) {
    every pairing in result { has_no_anchor_or_break(pairing, written, heard) }
  }

  var pairings = List<Pairing>()
  for at, placement in placements {
    spec written_at = if at < placements.size {
      run_start(outline, placements[at].first_run, written)
    } else {
      written.size
    }

    spec heard_at = if at < placements.size { placements[at].start } else { heard.size }

    invariant are_within(pairings, written[..written_at], heard[..heard_at])
    invariant every letter in written[..written_at] {
      if needs_reading(letter, heard) { is_paired(letter, pairings) }
    }

    invariant every done in placements[..at] {
      follows_division(pairings, done, outline, written, heard, dictionary)
    }

    run = letters_of(placement, outline, written)
    pairings.append(pair_run(run, heard, placement, dictionary, known))
  }

  pairings
}

// Returns a placement's letters of the phrase.
pub fn letters_of(placement: Placement, outline: Outline, written: [Letter]) -> [Letter] {
  from written
  proved require placement.first_run <= placement.last_run < outline.runs.size
  proved require outline.runs[placement.first_run].start
    < outline.runs[placement.last_run].end
    <= written.size

  written[outline.runs[placement.first_run].start..outline.runs[placement.last_run].end]
}

// Gives each piece its own part of the reading, if there's just one way to.
fn pair_run(
  run: [Letter],
  heard: [Letter],
  placement: Placement,
  dictionary: Dictionary,
  known: KnownKanji,
) -> List<Pairing> {
  proved require run.size > 0 and placement.start < placement.end <= heard.size
  proved require are_in_order(run) and are_in_order(heard)
  claim are_within(result, run, heard[placement.start..placement.end])
  claim divides_or_shares(result, run, heard, placement, dictionary)
  claim every pairing in result { is_marked_if_new(pairing, run, known) }
  claim every letter in run { letter.kind == :punctuation or is_paired(letter, result) }

  if not is_ambiguous(placement)
      and division.divide(run, heard, placement.start, placement.end, dictionary) is some(cuts) {
    return pair_each(run, heard, cuts, known)
  }

  [pair(run, heard[placement.start..placement.end], known)]
}

fn pair_each(run: [Letter], heard: [Letter], cuts: [Cut], known: KnownKanji) -> List<Pairing> {
  proved require division.gives_each_a_sound(cuts, run)
    and cuts[cuts.size - 1].heard_at <= heard.size
  proved require are_in_order(run) and are_in_order(heard)
  claim are_within(result, run, heard[cuts[0].heard_at..cuts[cuts.size - 1].heard_at])
  claim pairs_each(result, run, heard, cuts)
  claim every pairing in result { is_marked_if_new(pairing, run, known) }
  claim every letter in run { letter.kind == :punctuation or is_paired(letter, result) }

  var pairings = List<Pairing>()
  for at in 0..cuts.size - 1 {
    invariant are_within(
      pairings,
      run[..cuts[at].written_at],
      heard[cuts[0].heard_at..cuts[at].heard_at],
    )

    (from, to) = (cuts[at], cuts[at + 1])
    if run[from.written_at].kind == :punctuation { continue }
    pairings.push(
      pair(run[from.written_at..to.written_at], heard[from.heard_at..to.heard_at], known)
    )
  }

  pairings
}

fn pair(written: [Letter], heard: [Letter], known: KnownKanji) -> Pairing {
  proved require written.size > 0 and heard.size > 0

  Pairing {
    text: span_of(written),
    reading: span_of(heard),
    needs_annotation: learner.needs_help(known, written),
  }
}

pub fn span_of(stretch: [Letter]) -> Span {
  proved require stretch.size > 0

  Span { start: stretch[0].start, end: stretch[stretch.size - 1].end }
}

// The claims above are written in terms of these definitions, which are never compiled.

pub spec fn follows_division(
  pairings: [Pairing],
  placement: Placement,
  outline: Outline,
  written: [Letter],
  heard: [Letter],
  dictionary: Dictionary,
) -> Bool {
  first = outline.runs.get(placement.first_run) else return false
  last = outline.runs.get(placement.last_run) else return false
  first.start < last.end <= written.size
    and divides_or_shares(pairings, written[first.start..last.end], heard, placement, dictionary)
}

// If a run divides in exactly one way, each piece is paired with its part. Otherwise the whole run
// is paired with the whole of its reading.
spec fn divides_or_shares(
  pairings: [Pairing],
  run: [Letter],
  heard: [Letter],
  placement: Placement,
  dictionary: Dictionary,
) -> Bool {
  Placement { first_run, last_run, start, end } = placement
  if first_run == last_run and division.division_count(run, heard, start, end, dictionary) == 1 {
    any cuts: List<Cut> {
      division.is_division(cuts, run, heard, start, end, dictionary)
        and pairs_each(pairings, run, heard, cuts)
    }
  } else {
    any pairing in pairings {
      spans(pairing.text, run, 0, run.size) and spans(pairing.reading, heard, start, end)
    }
  }
}

spec fn pairs_each(pairings: [Pairing], run: [Letter], heard: [Letter], cuts: [Cut]) -> Bool {
  every at in 1..cuts.size {
    (from, to) = (cuts[at - 1], cuts[at])
    run.get(from.written_at)?.kind == :punctuation or any pairing in pairings {
      spans(pairing.text, run, from.written_at, to.written_at)
        and spans(pairing.reading, heard, from.heard_at, to.heard_at)
    }
  }
}

// Whether a span is exactly the letters from `start` up to `end`.
spec fn spans(span: Span, stretch: [Letter], start: Int, end: Int) -> Bool {
  0 <= start < end <= stretch.size
    and span.start == stretch[start].start
    and span.end == stretch[end - 1].end
}

// The pairings are in order, and are made of whole letters from these two stretches.
spec fn are_within(pairings: [Pairing], written: [Letter], heard: [Letter]) -> Bool {
  are_ascending(pairings) and every pairing in pairings {
    has_whole_letters(pairing.text, written) and has_whole_letters(pairing.reading, heard)
  }
}

spec fn has_whole_letters(span: Span, stretch: [Letter]) -> Bool {
  span.start < span.end
    and (any letter in stretch { letter.start == span.start })
    and any letter in stretch { letter.end == span.end }
}

spec fn is_marked_if_new(pairing: Pairing, written: [Letter], known: KnownKanji) -> Bool {
  pairing.needs_annotation
    == any letter in written { holds(pairing, letter) and learner.is_new(letter, known) }
}

spec fn has_no_anchor_or_break(pairing: Pairing, written: [Letter], heard: [Letter]) -> Bool {
  every letter in written {
    not (holds(pairing, letter) and (is_anchor(letter, heard) or is_break(letter)))
  }
}

spec fn is_paired(letter: Letter, pairings: [Pairing]) -> Bool {
  any pairing in pairings { holds(pairing, letter) }
}

spec fn holds(pairing: Pairing, letter: Letter) -> Bool {
  pairing.text.start <= letter.start and letter.end <= pairing.text.end
}
