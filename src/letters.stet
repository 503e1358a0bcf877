// Splits text into the letters that a reader sees.
import unicode
import ./characters { Kind, classify, first_char, is_line_break, is_space }

// Two letters are the same if their keys are. So カ, ｶ and か share a key, and so do the variant
// forms of one kanji, but not 2 and ². 々 has the key of the kanji that it repeats. `start` and
// `end` are byte offsets in the text.
pub data Letter { kind: Kind, key: Char, start: Size, end: Size }

// Whether these letters are whole characters of the text, in order.
pub spec fn lie_in(letters: [Letter], text: [u8]) -> Bool {
  are_in_order(letters) and every letter in letters {
    text.is_boundary(letter.start) and text.is_boundary(letter.end)
  }
}

pub spec fn are_in_order(letters: [Letter]) -> Bool {
  every at, letter in letters {
    letter.start < letter.end and every earlier in 0..at { letters[earlier].end <= letter.start }
  }
}

pub spec fn have_same_places(these: [Letter], those: [Letter]) -> Bool {
  these.size == those.size and every at, letter in these {
    letter.start == those[at].start and letter.end == those[at].end
  }
}

pub fn split(text: Str) -> List<Letter> {
  claim lie_in(result, text.bytes)

  with_repeats(each_letter(text))
}

pub fn keys_of(letters: [Letter]) -> List<Char> { letters.map(letter => letter.key) }

// Says whether this ends a line or a sentence, or starts or ends a quotation.
pub fn is_break(letter: Letter) -> Bool {
  letter.kind == :punctuation
    and (letter.key is '。' | '!' | '?' | '「' | '」' | '『' | '』' or is_line_break(letter.key))
}

pub fn is_katakana(letter: Letter, text: Str) -> Bool {
  proved require lie_in([letter], text.bytes)

  letter.kind == :kana and first_char(text[letter.start..letter.end]) is not 'ぁ'..='ゔ'
}

// A letter includes any marks that combine with it, so that no annotation comes between them.
fn each_letter(text: Str) -> List<Letter> {
  claim lie_in(result, text.bytes)

  var letters = List<Letter>(), start = 0, is_indent = true
  for grapheme in unicode.graphemes(text) {
    invariant start <= text.size and _rest.rest.bytes == text.bytes[start..]
    invariant lie_in(letters, text.bytes) and every letter in letters { letter.end <= start }

    end = start + grapheme.size

    // Nothing combines with an indent, or indenting a line could change its first letter.
    var marks = grapheme
    if is_indent and marks.next_char() is some(first) and is_space(first) and not marks.is_empty() {
      letters.push(Letter { kind: :punctuation, key: ' ', start, end: end - marks.size })
      start = end - marks.size
    }

    // CR LF is one letter even with spaces between them, as it is once a reading has lost those.
    if grapheme == "\n"
        and letters.find_last_where(letter => letter.key != ' ') is some(at)
        and text[letters[at].start..letters[at].end] == "\r" {
      start = letters[at].start
      letters.truncate(at)
    }

    (kind, key) = classify(text[start..end])
    letters.push(Letter { kind, key, start, end })
    is_indent = is_line_break(key) or (is_indent and key == ' ')
    start = end
  }

  letters
}

// Gives each 々 the key of the kanji before it.
pub fn with_repeats(take letters: List<Letter>) -> List<Letter> {
  claim have_same_places(result, old letters)

  for at in 1..letters.size {
    if letters[at].key == '々' and letters[at - 1].kind == :kanji {
      letters[at].key = letters[at - 1].key
    }
  }

  letters
}
