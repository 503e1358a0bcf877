// Handles the spaces that a reading has only for the eye, as in わたしは がっこうへ いきます.
//
// They're taken out before the reading is split into letters, so nothing that aligns it can depend
// on them. They're put back when it's cut into segments, since those have to spell it exactly.
import ./segments { Pairing, Segment, Span }

// If the phrase has a space of its own, the reading's are punctuation like any other.
fn has_extra_spaces(reading: Str, phrase: Str) -> Bool {
  has_space(reading) and not has_space(phrase)
}

// Returns the reading as it's aligned with this phrase.
pub fn bare_reading(reading: Str, phrase: Str) -> Text {
  if has_extra_spaces(reading, phrase) { without_spaces(reading) } else { reading }
}

// Moves pairings from the bare reading to the one that was given. None starts or ends with a space.
pub fn restore(take pairings: List<Pairing>, reading: Str, phrase: Str) -> List<Pairing> {
  if not has_extra_spaces(reading, phrase) { return pairings }
  var moved = List<Pairing>(), bare_at = 0, given_at = 0
  for pairing in pairings {
    start = skip_spaces(reading, skip_bare(reading, given_at, pairing.reading.start - bare_at))
    end = skip_bare(reading, start, pairing.reading.end - pairing.reading.start)
    moved.push(Pairing { ..pairing, reading: Span { start, end } })
    bare_at = pairing.reading.end
    given_at = end
  }

  moved
}

// Takes the extra spaces out of the segments' readings, for brackets, which needn't spell them.
pub fn hide(take segments: List<Segment>, reading: Str, phrase: Str) -> List<Segment> {
  if not has_extra_spaces(reading, phrase) { return segments }
  for edit segment in segments { segment.reading = without_spaces(segment.reading) }
  segments
}

// Returns the offset that's `size` bytes after `start`, not counting spaces.
fn skip_bare(reading: Str, start: Size, size: Size) -> Size {
  var rest = reading[start..], left: Int = size
  while left > 0 and rest.next_char() is some(char) {
    if not is_space(char) { left -= char.utf8_size() }
  }

  reading.size - rest.size
}

fn skip_spaces(reading: Str, start: Size) -> Size {
  var end = start
  for char in reading[start..].chars {
    if not is_space(char) { break }
    end += char.utf8_size()
  }

  end
}

fn without_spaces(text: Str) -> Text {
  var bare = ""
  for char in text.chars {
    if not is_space(char) { bare.push_char(char) }
  }

  bare
}

fn has_space(text: Str) -> Bool {
  for char in text.chars {
    if is_space(char) { return true }
  }

  false
}

// These are the characters whose key is the ordinary space.
fn is_space(char: Char) -> Bool {
  char is ' ' | '\u{a0}' | '\u{2000}'..='\u{200a}' | '\u{202f}' | '\u{205f}' | '\u{3000}'
}
