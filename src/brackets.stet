// Writes segments as text, as in [食|た]べ[物|もの], and takes the annotations away again.
//
// The phrase may have brackets, bars and backslashes of its own, so each of those is written with a
// backslash before it.
import ./segments { Segment }

// The text has a bracket, a bar or a backslash that isn't part of an annotation or an escape.
pub data Malformed {}

Malformed is Shown {
  fn text(self) -> Text { "the text's annotations aren't well formed" }
}

pub fn write(segments: [Segment]) -> Text {
  var out = List<u8>()
  for segment in segments {
    if segment.needs_annotation {
      out.push('[')
      add_escaped(edit out, segment.text)
      out.push('|')
      add_escaped(edit out, segment.reading)
      out.push(']')
    } else {
      add_escaped(edit out, segment.text)
    }
  }

  out.into_text() else panic("only ASCII was added, and only between characters")
}

fn add_escaped(edit out: List<u8>, text: [u8]) {
  for byte in text {
    if byte is '[' | '|' | ']' | '\\' { out.push('\\') }
    out.push(byte)
  }
}

// Where a byte stands: outside the brackets, before the bar, or after it.
type Zone = outside | text | reading

pub fn strip(annotated: Str) -> Text fails Malformed {
  var phrase = List<u8>(), zone = Zone.outside, is_escaped = false
  for byte in annotated.bytes {
    is_special = byte is '[' | '|' | ']' | '\\'
    if is_escaped and not is_special { fail Malformed {} }
    if is_escaped or not is_special {
      if zone != :reading { phrase.push(byte) }
      is_escaped = false
    } else if byte == '\\' {
      is_escaped = true
    } else {
      zone = zone_after(zone, byte) else fail Malformed {}
    }
  }

  if zone != :outside or is_escaped { fail Malformed {} }
  phrase.into_text() else panic("only whole characters were left out")
}

table zone_after(zone: Zone, delimiter: u8) -> Zone? {
  :outside | '[' => :text
  :text    | '|' => :reading
  :reading | ']' => :outside
  _        | _   => none
}
