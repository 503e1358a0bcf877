// Writes segments as text, as in [食|た]べ[物|もの], and takes the annotations away again.
//
// The phrase may have brackets, bars and backslashes of its own, so each of those is written with a
// backslash before it.
import ./segments { Segment, joined_text }

// The text has a bracket, a bar or a backslash that isn't part of an annotation or an escape.
pub data Malformed {}

Malformed is Shown {
  fn text(self) -> Text { "the text's annotations aren't well formed" }
}

pub fn write(segments: [Segment]) -> Text {
  claim result.bytes == bracketed(segments)
  claim strips_to(result.bytes, joined_text(segments))

  var out = List<u8>()
  for at, segment in segments {
    invariant out == bracketed(segments[..at])
    invariant strips_to(out, joined_text(segments[..at]))
    invariant is_utf8(out)

    if segment.needs_annotation {
      out.push('[')
      add_escaped(edit out, segment.text)
      out.push('|')
      add_escaped(edit out, segment.reading)
      out.push(']')
    } else {
      add_escaped(edit out, segment.text)
    }
  }

  out.into_text() else never  // Only ASCII was added, and only between characters.
}

fn add_escaped(edit out: List<u8>, text: [u8]) {
  spec before = scan(old out)

  claim out == old out + escaped(text)
  claim if is_utf8(old out) and is_utf8(text) { is_utf8(out) }
  claim if before is some(start) and not start.is_escaped { scan(out) == after_text(start, text) }

  for at, byte in text {
    invariant out == old out + escaped(text[..at])
    invariant if is_utf8(old out) and is_utf8(text) { is_utf8(out + text[at..]) }
    invariant if before is some(start) and not start.is_escaped {
      scan(out) == after_text(start, text[..at])
    }

    if byte is '[' | '|' | ']' | '\\' {
      proof ascii_is_between_characters(out, text[at..])
      out.push('\\')
    }

    out.push(byte)
  }
}

// Where a byte stands: outside the brackets, before the bar, or after it.
type Zone = outside | text | reading

pub fn strip(annotated: Str) -> Text fails Malformed {
  spec whole = scan(annotated.bytes)

  claim succeeds == (whole is some(end) and end.zone == :outside and not end.is_escaped)
  claim if succeeds { strips_to(annotated.bytes, result.bytes) }

  var phrase = List<u8>(), zone = Zone.outside, is_escaped = false
  for at, byte in annotated.bytes {
    invariant scan(annotated.bytes[..at]) == Scan { zone, is_escaped, phrase }
    invariant is_utf8(if zone == :reading { phrase } else { phrase + annotated.bytes[at..] })

    is_special = byte is '[' | '|' | ']' | '\\'
    proof if is_special { ascii_is_between_characters(phrase, annotated.bytes[at..]) }
    if is_escaped and not is_special { fail Malformed {} }
    if is_escaped or not is_special {
      if zone != :reading { phrase.push(byte) }
      is_escaped = false
    } else if byte == '\\' {
      is_escaped = true
    } else {
      zone = zone_after(zone, byte) else fail Malformed {}
    }
  }

  if zone != :outside or is_escaped { fail Malformed {} }
  phrase.into_text() else never  // Only whole characters were left out.
}

table zone_after(zone: Zone, delimiter: u8) -> Zone? {
  :outside | '[' => :text
  :text    | '|' => :reading
  :reading | ']' => :outside
  _        | _   => none
}

// The claims above are written in terms of these definitions, which are never compiled.

// The format: each segment in turn, with its own reading beside it if it needs one.
pub spec fn bracketed(segments: [Segment]) -> [u8] {
  segments.flat_map(segment => if segment.needs_annotation {
    ['['] + escaped(segment.text.bytes) + ['|'] + escaped(segment.reading.bytes) + [']']
  } else {
    escaped(segment.text.bytes)
  })
}

spec fn escaped(text: [u8]) -> [u8] {
  text.flat_map(byte => if byte is '[' | '|' | ']' | '\\' { ['\\', byte] } else { [byte] })
}

// Where a reader of the format stands, and what it has found of the phrase.
spec data Scan { zone: Zone, is_escaped: Bool, phrase: List<u8> }

// Whether the text is well formed, and this is what's left without its annotations.
pub spec fn strips_to(annotated: [u8], phrase: [u8]) -> Bool {
  scan(annotated) == Scan { zone: :outside, is_escaped: false, phrase }
}

// Returns none if no well-formed text starts with these bytes.
spec fn scan(annotated: [u8]) -> Scan? {
  byte = annotated.last() else return Scan { zone: :outside, is_escaped: false, phrase: [] }
  before = try scan(annotated[..annotated.size - 1])
  if before.is_escaped {
    return if byte is '[' | '|' | ']' | '\\' { after_text(before, [byte]) } else { none }
  }

  match byte {
    '\\' => Scan { ..before, is_escaped: true }
    '[' => if before.zone == :outside { Scan { ..before, zone: :text } } else { none }
    '|' => if before.zone == :text { Scan { ..before, zone: :reading } } else { none }
    ']' => if before.zone == :reading { Scan { ..before, zone: :outside } } else { none }
    else => after_text(before, [byte])
  }
}

spec fn after_text(before: Scan, text: [u8]) -> Scan {
  phrase = if before.zone == :reading { before.phrase } else { before.phrase + text }
  Scan { zone: before.zone, is_escaped: false, phrase }
}

// So a delimiter can be put in or left out without breaking a character.
proof fn ascii_is_between_characters(before: [u8], rest: [u8]) {
  require rest.size > 0 and rest[0] < 128

  claim if is_utf8(before + rest) { is_utf8(before) and is_utf8(rest) and is_utf8(rest[1..]) }
}
