// Handles the spaces that a reading has only for the eye, as in わたしは がっこうへ いきます.
//
// They're taken out before the reading is split into letters, so nothing that aligns it can depend
// on them. They're put back when it's cut into segments, since those have to spell it exactly.

part proofs/spacing

import ./characters { is_line_break, is_space }
import ./segments {
  Pairing, Segment, Span, are_ascending, are_cut_at, can_slice, joined_reading, joined_text,
  reading_offset, text_offset,
}

// If the phrase has a space of its own, the reading's are punctuation like any other. One at the
// start or the end of a line doesn't count, and is then punctuation that the reading leaves out.
fn has_extra_spaces(reading: Str, phrase: Str) -> Bool {
  has_space(reading) and not has_space_inside_a_line(phrase)
}

// Returns the reading as it's aligned with this phrase.
pub fn bare_reading(reading: Str, phrase: Str) -> Text {
  claim result.bytes == if has_own_space(phrase) { reading.bytes } else { unspaced(reading) }

  if has_extra_spaces(reading, phrase) { without_spaces(reading) } else { reading }
}

// Moves pairings from the bare reading to the one that was given. None starts or ends with a space,
// but one in its middle has to stay there for the segments to spell the reading.
pub fn restore(take pairings: List<Pairing>, reading: Str, phrase: Str) -> List<Pairing> {
  spec given = old pairings
  spec bare = bare_reading(reading, phrase)

  proved require are_ascending(pairings)
  proved require every pairing in pairings {
    pairing.reading.start < pairing.reading.end and can_slice(bare.bytes, pairing.reading)
  }

  claim are_restored(result, given, reading, phrase) and are_ascending(result)
  claim every pairing in result { can_slice(reading.bytes, pairing.reading) }

  // This follows from `are_restored`, but saves the proof of `align` a long search.
  claim every pairing in given {
    any twin in result {
      twin.text == pairing.text and twin.needs_annotation == pairing.needs_annotation
    }
  }

  if not has_extra_spaces(reading, phrase) { return pairings }
  var moved = List<Pairing>(), bare_at = 0, given_at = 0
  for at, pairing in pairings {
    // Both offsets are where the last pairing ended, each in its own reading.
    invariant bare_at == if at == 0 { 0 } else { pairings[at - 1].reading.end }
    invariant given_at == if at == 0 { 0 } else { moved[at - 1].reading.end }
    invariant is_at(reading, given_at, bare_at)
    invariant are_restored(moved, pairings[..at], reading, phrase) and are_ascending(moved)

    start = skip_spaces(reading, advance(reading, given_at, bare_at, pairing.reading.start))
    end = advance(reading, start, pairing.reading.start, pairing.reading.end)
    proof has_same_sounds(reading, Span { start, end }, pairing.reading)
    moved.push(Pairing { ..pairing, reading: Span { start, end } })
    bare_at = pairing.reading.end
    given_at = end
  }

  moved
}

// Takes the extra spaces out of the segments' readings, for brackets, which needn't spell them.
pub fn hide(take segments: List<Segment>, reading: Str, phrase: Str) -> List<Segment> {
  spec given = old segments

  claim result.size == given.size and every at, segment in result {
    segment.text == given[at].text
      and segment.needs_annotation == given[at].needs_annotation
      and segment.reading.bytes
        == if is_spaced(reading) and not has_own_space(phrase) {
          unspaced(given[at].reading)
        } else {
          given[at].reading.bytes
        }
  }

  claim joined_text(result) == joined_text(given)

  if not has_extra_spaces(reading, phrase) { return segments }
  for edit segment in segments { segment.reading = without_spaces(segment.reading) }
  segments
}

// `start` in the reading is `from` in the bare reading. Returns the first offset that's `to` there.
fn advance(reading: Str, start: Size, from: Size, to: Size) -> Size {
  proved require is_at(reading, start, from) and from <= to and unspaced(reading).is_boundary(to)
  claim start <= result and is_at(reading, result, to)

  var rest = reading[start..], bare_at = from
  while bare_at < to {
    invariant rest.size <= reading.size - start
      and rest.bytes == reading.bytes[reading.size - rest.size..]
    invariant bare_at <= to and is_at(reading, reading.size - rest.size, bare_at)
    decreases rest.size

    proof step(reading, reading.size - rest.size, bare_at)
    size = rest.size
    char = rest.next_char() else never  // The bare reading has more, so this one does.
    if not is_space(char) { bare_at += size - rest.size }
  }

  reading.size - rest.size
}

fn skip_spaces(reading: Str, start: Size) -> Size {
  proved require reading.bytes.is_boundary(start)
  claim start <= result and reading.bytes.is_boundary(result)
  claim unspaced(reading.bytes[..result]) == unspaced(reading.bytes[..start])

  var rest = reading[start..], end = start
  while rest.next_char() is some(char) and is_space(char) {
    invariant start <= end and reading.bytes.is_boundary(end) and rest.bytes == reading.bytes[end..]
    decreases rest.size

    proof step(reading, end, unspaced(reading.bytes[..end]).size)
    end = reading.size - rest.size
  }

  end
}

fn without_spaces(text: Str) -> Text {
  claim result.bytes == unspaced(text)

  var bare = ""
  for char in text.chars {
    invariant utf8_chars(bare) + utf8_chars(unspaced(_rest)) == utf8_chars(unspaced(text))
    invariant bare.size + _rest.size <= text.size

    if not is_space(char) { bare.push_char(char) }
  }

  proof utf8_back(bare, unspaced(text))
  bare
}

fn has_space(text: Str) -> Bool {
  claim result == is_spaced(text)

  for char in text.chars {
    invariant is_spaced(text) == is_spaced(_rest)

    if is_space(char) { return true }
  }

  false
}

fn has_space_inside_a_line(phrase: Str) -> Bool {
  spec codes = utf8_chars(phrase)

  claim result == has_own_space(phrase)

  var is_after_text = false, is_after_gap = false
  for at, char in phrase.char_list() {
    invariant not has_gap(codes[..at]) and is_after_gap == ends_in_a_gap(codes[..at])
    invariant is_after_text == (at > 0 and is_text_code(codes[at - 1]))

    is_text = not (is_space(char) or is_line_break(char))
    if is_text and is_after_gap { return true }
    is_after_gap = is_space(char) and (is_after_text or is_after_gap)
    is_after_text = is_text
  }

  false
}

// The claims above are written in terms of these definitions, which are never compiled.

spec fn is_space_code(code: Int) -> Bool {
  code is 0x20 | 0xa0 | 0x2000..=0x200a | 0x202f | 0x205f | 0x3000
}

pub spec fn is_spaced(text: [u8]) -> Bool {
  any code in utf8_chars(text) { is_space_code(code) }
}

// Whether the phrase has spaces that are neither at the start of a line nor at its end.
pub spec fn has_own_space(phrase: [u8]) -> Bool { has_gap(utf8_chars(phrase)) }

spec fn has_gap(codes: [Int]) -> Bool {
  any at, code in codes { is_text_code(code) and ends_in_a_gap(codes[..at]) }
}

// Whether these end with some text, and then one or more spaces.
spec fn ends_in_a_gap(codes: [Int]) -> Bool {
  any at in 0..codes.size - 1 {
    is_text_code(codes[at]) and every later in at + 1..codes.size { is_space_code(codes[later]) }
  }
}

// It's neither a space nor a line break.
spec fn is_text_code(code: Int) -> Bool {
  not is_space_code(code) and code is not 0x0a..=0x0d | 0x85 | 0x2028 | 0x2029
}

// The text's characters other than spaces, in order.
pub spec fn unspaced(text: [u8]) -> [u8] {
  claim is_utf8(result) and result.size <= text.size
  claim utf8_chars(result) == utf8_chars(text).filter(code => not is_space_code(code))
  claim if is_utf8(text) and not is_spaced(text) { result == text }
  decreases text.size

  if text.size == 0 or not utf8_whole(text, 0) { return [] }
  size = utf8_width(text[0])
  if is_space_code(utf8_point(text, 0)) { return unspaced(text[size..]) }
  text[..size] + unspaced(text[size..])
}

// Each pairing has the same text and the same sounds as it had in the bare reading.
pub spec fn are_restored(moved: [Pairing], bare: [Pairing], reading: [u8], phrase: [u8]) -> Bool {
  moved.size == bare.size and every at, pairing in moved {
    pairing.text == bare[at].text
      and pairing.needs_annotation == bare[at].needs_annotation
      and if is_spaced(reading) and not has_own_space(phrase) {
        is_same_part(reading, pairing.reading, bare[at].reading)
      } else {
        pairing.reading == bare[at].reading
      }
  }
}

spec fn is_same_part(reading: [u8], given: Span, bare: Span) -> Bool {
  is_at(reading, given.start, bare.start)
    and is_at(reading, given.end, bare.end)
    and can_slice(reading, given)
    and can_slice(unspaced(reading), bare)
    and unspaced(reading[given.start..given.end]) == unspaced(reading)[bare.start..bare.end]
}

// Whether this offset in the reading becomes that one when its spaces are taken out.
spec fn is_at(reading: [u8], given: Int, bare: Int) -> Bool {
  reading.is_boundary(given) and unspaced(reading[..given]).size == bare
}
