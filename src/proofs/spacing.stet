// Why taking spaces out of a reading, and putting them back, changes nothing else.

part of spacing

proof fn unspaced_join(first: [u8], second: [u8]) {
  require is_utf8(first), is_utf8(second)

  claim unspaced(first + second) == unspaced(first) + unspaced(second)

  utf8_back(unspaced(first + second), unspaced(first) + unspaced(second))
}

proof fn unspaced_cut(text: [u8], at: Int) {
  require is_utf8(text), text.is_boundary(at)

  claim unspaced(text) == unspaced(text[..at]) + unspaced(text[at..])

  unspaced_join(text[..at], text[at..])
}

// The bare reading is no longer than the given one, so there's always room to build it.
pub proof fn has_a_bare_reading(reading: Str, phrase: Str) {
  claim bare_reading(reading, phrase) returns _
}

// The next character is the bare reading's next one too, unless it's a space.
proof fn step(reading: [u8], given: Int, bare: Int) {
  require is_utf8(reading), is_at(reading, given, bare)

  claim if given == reading.size { bare == unspaced(reading).size }
  claim if given < reading.size {
    rest = reading[given..]
    size = utf8_width(rest[0])
    utf8_whole(rest, 0)
      and reading.is_boundary(given + size)
      and if is_space_code(utf8_point(rest, 0)) {
        unspaced(reading[..given + size]) == unspaced(reading[..given])
      } else {
        is_at(reading, given + size, bare + size)
          and bare + size <= unspaced(reading).size
          and every inside in bare + 1..bare + size { not unspaced(reading).is_boundary(inside) }
      }
  }

  if given < reading.size {
    utf8_chars_cut(reading, given)
    utf8_rest(reading[given..])
    unspaced_cut(reading, given)
  }
}

proof fn has_same_sounds(reading: [u8], given: Span, bare: Span) {
  require is_utf8(reading), can_slice(reading, given), can_slice(unspaced(reading), bare)
  require is_at(reading, given.start, bare.start), is_at(reading, given.end, bare.end)

  claim is_same_part(reading, given, bare)

  unspaced_cut(reading[..given.end], given.start)
}

// The segment at `at` has this pairing's text, and its part of the bare reading apart from spaces.
pub spec fn is_made_from(
  segments: [Segment],
  at: Int,
  pairing: Pairing,
  phrase: [u8],
  bare: [u8],
) -> Bool {
  segment = segments.get(at) else return false
  segment.needs_annotation == pairing.needs_annotation
    and text_offset(segments, at) == pairing.text.start
    and pairing.text.start <= pairing.text.end <= phrase.size
    and segment.text.bytes == phrase[pairing.text.start..pairing.text.end]
    and pairing.reading.start <= pairing.reading.end <= bare.size
    and unspaced(segment.reading) == bare[pairing.reading.start..pairing.reading.end]
}

// However the reading is spaced, its pairings in the bare reading say what's annotated, and how.
pub proof fn segments_follow_pairings(
  segments: [Segment],
  moved: [Pairing],
  paired: [Pairing],
  reading: Str,
  phrase: Str,
) {
  require not has_own_space(phrase)
  require joined_text(segments) == phrase.bytes, joined_reading(segments) == reading.bytes
  require are_cut_at(segments, moved), are_restored(moved, paired, reading, phrase)

  claim every pairing in paired {
    any at in 0..segments.size {
      is_made_from(segments, at, pairing, phrase, unspaced(reading))
    }
  }

  claim every at, segment in segments {
    if segment.needs_annotation {
      any pairing in paired {
        is_made_from(segments, at, pairing, phrase, unspaced(reading))
      }
    }
  }

  spaces_come_from_the_whole(segments)
  prove every at in 0..segments.size { is_a_slice(segments, at) } by {
    each_is_a_slice(segments, at)
  }
}

spec fn is_a_slice(segments: [Segment], at: Int) -> Bool {
  require 0 <= at < segments.size

  (from, to) = (text_offset(segments, at), text_offset(segments, at + 1))
  (start, end) = (reading_offset(segments, at), reading_offset(segments, at + 1))
  from <= to <= joined_text(segments).size
    and segments[at].text.bytes == joined_text(segments)[from..to]
    and start <= end <= joined_reading(segments).size
    and segments[at].reading.bytes == joined_reading(segments)[start..end]
}

proof fn each_is_a_slice(segments: [Segment], at: Int) {
  require 0 <= at < segments.size

  claim is_a_slice(segments, at)
}

pub proof fn spaces_come_from_the_whole(segments: [Segment]) {
  claim is_utf8(joined_reading(segments))
  claim every segment in segments {
    is_spaced(joined_reading(segments)) or not is_spaced(segment.reading)
  }

  if segments.last() is some(last) {
    before = segments[..segments.size - 1]
    spaces_come_from_the_whole(before)
    utf8_join(joined_reading(before), last.reading)
  }
}
