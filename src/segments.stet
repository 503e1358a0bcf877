// Cuts a phrase and its reading into the pieces that go together.

// A piece of the phrase, with the piece of the reading that belongs to it. Both are exactly as they
// were given. `needs_annotation` is false for what the reader can sound out already, which is kana
// and the kanji that they know. `text` is empty if the reading is just spaces that the phrase
// lacks.
pub data Segment { text: Text, reading: Text, needs_annotation: Bool }

// The segments' text, one after another.
pub spec fn joined_text(segments: [Segment]) -> [u8] {
  segments.flat_map(segment => segment.text.bytes)
}

// The segments' readings, one after another.
pub spec fn joined_reading(segments: [Segment]) -> [u8] {
  segments.flat_map(segment => segment.reading.bytes)
}

// Where the segment at `at` starts in the phrase.
pub spec fn text_offset(segments: [Segment], at: Int) -> Int {
  require 0 <= at <= segments.size

  joined_text(segments[..at]).size
}

// Where it starts in the reading.
pub spec fn reading_offset(segments: [Segment], at: Int) -> Int {
  require 0 <= at <= segments.size

  joined_reading(segments[..at]).size
}

// A range of bytes.
pub data Span { start: Size, end: Size }

// Says that a span of the phrase is read as a span of the reading.
pub data Pairing { text: Span, reading: Span, needs_annotation: Bool }

pub spec fn are_ascending(pairings: [Pairing]) -> Bool {
  every at in 1..pairings.size {
    pairings[at - 1].text.end <= pairings[at].text.start
      and pairings[at - 1].reading.end <= pairings[at].reading.start
  }
}

pub spec fn can_slice(text: [u8], span: Span) -> Bool {
  span.start <= span.end and text.is_boundary(span.start) and text.is_boundary(span.end)
}

// Each pairing is one of the segments, and no other segment is annotated.
pub spec fn are_cut_at(segments: [Segment], pairings: [Pairing]) -> Bool {
  (every pairing in pairings {
    any at in 0..segments.size { is_segment(pairing, segments, at) }
  })
    and every at, segment in segments {
      if segment.needs_annotation {
        any pairing in pairings { is_segment(pairing, segments, at) }
      }
    }
}

spec fn is_segment(pairing: Pairing, segments: [Segment], at: Int) -> Bool {
  0 <= at < segments.size
    and pairing.needs_annotation == segments[at].needs_annotation
    and pairing.text.start == text_offset(segments, at)
    and pairing.text.end == text_offset(segments, at + 1)
    and pairing.reading.start == reading_offset(segments, at)
    and pairing.reading.end == reading_offset(segments, at + 1)
}

// Makes a segment of each pairing, and a plain one of whatever lies between them.
pub fn cut(phrase: Str, reading: Str, pairings: [Pairing]) -> List<Segment> {
  proved require are_ascending(pairings)
  proved require every pairing in pairings {
    can_slice(phrase.bytes, pairing.text) and can_slice(reading.bytes, pairing.reading)
  }

  claim joined_text(result) == phrase.bytes
  claim joined_reading(result) == reading.bytes
  claim are_cut_at(result, pairings)

  var segments = List<Segment>(), text_at = 0, reading_at = 0
  for at, pairing in pairings {
    invariant text_at == if at == 0 { 0 } else { pairings[at - 1].text.end }
    invariant reading_at == if at == 0 { 0 } else { pairings[at - 1].reading.end }
    invariant 0 <= text_at <= phrase.size and joined_text(segments) == phrase.bytes[..text_at]
    invariant 0 <= reading_at <= reading.size
      and joined_reading(segments) == reading.bytes[..reading_at]
    invariant are_cut_at(segments, pairings[..at])

    add_plain(
      edit segments,
      phrase[text_at..pairing.text.start],
      reading[reading_at..pairing.reading.start],
    )

    segments.push(Segment {
      text: phrase[pairing.text.start..pairing.text.end],
      reading: reading[pairing.reading.start..pairing.reading.end],
      needs_annotation: pairing.needs_annotation,
    })

    text_at = pairing.text.end
    reading_at = pairing.reading.end
  }

  add_plain(edit segments, phrase[text_at..], reading[reading_at..])
  segments
}

fn add_plain(edit segments: List<Segment>, text: Str, reading: Str) {
  if text.is_empty() and reading.is_empty() { return }
  segments.push(Segment { text, reading, needs_annotation: false })
}
