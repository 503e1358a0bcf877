// Splits text into the letters that a reader sees.
//
// Throughout the package, `phrase` and `reading` are text. `written` is letters of the phrase, and
// `heard` is letters of the reading.
import unicode
import ./characters { Kind, classify, first_char, is_line_break, is_space }

// Two letters are the same if their keys are. So カ, ｶ and か share a key, and so do the variant
// forms of one kanji, but not 2 and ². 々 has the key of the kanji that it repeats. `start` and
// `end` are byte offsets in the text.
pub data Letter { kind: Kind, key: Char, start: Size, end: Size }

// Whether these letters are whole characters of the text, in order.
pub spec fn lie_in(letters: [Letter], text: [u8]) -> Bool {
  are_in_order(letters) and every letter in letters {
    text.is_boundary(letter.start) and text.is_boundary(letter.end)
  }
}

pub spec fn are_in_order(letters: [Letter]) -> Bool {
  every at, letter in letters {
    letter.start < letter.end and every earlier in 0..at { letters[earlier].end <= letter.start }
  }
}

pub spec fn have_same_places(these: [Letter], those: [Letter]) -> Bool {
  these.size == those.size and every at, letter in these {
    letter.start == those[at].start and letter.end == those[at].end
  }
}

pub fn split(text: Str) -> List<Letter> {
  claim lie_in(result, text.bytes)

  with_repeats(each_letter(text))
}

pub fn keys_of(letters: [Letter]) -> List<Char> { letters.map(letter => letter.key) }

// Says whether this ends a line or a sentence, or starts or ends a quotation.
pub fn is_break(letter: Letter) -> Bool {
  letter.kind == :punctuation
    and (letter.key is '。' | '!' | '?' | '「' | '」' | '『' | '』' or is_line_break(letter.key))
}

pub fn is_katakana(letter: Letter, text: Str) -> Bool {
  proved require lie_in([letter], text.bytes)

  letter.kind == :kana and first_char(text[letter.start..letter.end]) is not 'ぁ'..='ゔ'
}

// A letter is nearly always a grapheme. That includes any marks that combine with it, so that no
// annotation comes between them.
fn each_letter(text: Str) -> List<Letter> {
  claim lie_in(result, text.bytes)

  var letters = List<Letter>(), graphemes = unicode.graphemes(text), start = 0, is_indent = true
  loop {
    invariant text.bytes.is_boundary(start) and graphemes.rest.bytes == text.bytes[start..]
    invariant lie_in(letters, text.bytes) and every letter in letters { letter.end <= start }
    decreases text.size - start

    if strip_irregular_letter(graphemes.rest, is_indent) is some(rest) {
      graphemes = unicode.graphemes(rest)
    } else if graphemes.next() is none {
      return letters
    }

    end = text.size - graphemes.rest.size
    (kind, key) = classify(text[start..end])
    letters.push(Letter { kind, key, start, end })
    is_indent = is_line_break(key) or (is_indent and key == ' ')
    start = end
  }
}

// If the text starts with a letter that may not be a grapheme, returns what follows that.
// `is_indent` says that only spaces come before the text on its line.
fn strip_irregular_letter(text: Str, is_indent: Bool) -> Str? {
  claim if result is some(rest) {
    rest.size < text.size and rest.bytes == text.bytes[text.size - rest.size..]
  }

  // CR LF is one letter even with spaces between them, as it is once a reading has lost those.
  if text.strip_prefix("\r") is some(after_cr) {
    (_, after_spaces) = unicode.split_prefix_where(after_cr, is_space)
    return after_spaces.strip_prefix("\n")
  }

  // Nothing combines with an indent, or indenting a line could change its first letter.
  var after_first = text
  if is_indent and after_first.next_char() is some(first) and is_space(first) {
    after_first
  } else {
    none
  }
}

// Gives each 々 the key of the kanji before it.
pub fn with_repeats(take letters: List<Letter>) -> List<Letter> {
  claim have_same_places(result, old letters)

  for at in 1..letters.size {
    if letters[at].key == '々' and letters[at - 1].kind == :kanji {
      letters[at].key = letters[at - 1].key
    }
  }

  letters
}
