// Splits text into the letters that a reader sees, and says what kind each one is.
import unicode

pub type Kind =
  | kana
  | kanji
  // A digit, a letter of another script, or a symbol that's read aloud, such as %. In a phrase, the
  // dictionary can make one of any mark.
  | sign
  // Anything that has no sound, including spaces and emoji.
  | punctuation

// Two letters are the same if their keys are. So カ, ｶ and か share a key, and so do the variant
// forms of one kanji, but not 2 and ². 々 has the key of the kanji that it repeats. `start` and
// `end` are byte offsets in the text.
pub data Letter { kind: Kind, key: Char, start: Size, end: Size }

// Whether these letters are whole characters of the text, in order.
pub spec fn lie_in(letters: [Letter], text: [u8]) -> Bool {
  are_in_order(letters) and every letter in letters {
    text.is_boundary(letter.start) and text.is_boundary(letter.end)
  }
}

pub spec fn are_in_order(letters: [Letter]) -> Bool {
  every at, letter in letters {
    letter.start < letter.end and every earlier in 0..at { letters[earlier].end <= letter.start }
  }
}

pub spec fn have_same_places(these: [Letter], those: [Letter]) -> Bool {
  these.size == those.size and every at, letter in these {
    letter.start == those[at].start and letter.end == those[at].end
  }
}

pub fn split(text: Str) -> List<Letter> {
  claim lie_in(result, text.bytes)

  with_repeats(each_letter(text))
}

pub fn keys_of(letters: [Letter]) -> List<Char> { letters.map(letter => letter.key) }

// Says whether this ends a line or a sentence, or starts or ends a quotation.
pub fn is_break(letter: Letter) -> Bool {
  letter.kind == :punctuation
    and (letter.key is '。' | '!' | '?' | '「' | '」' | '『' | '』' or is_line_break(letter.key))
}

pub fn is_line_break(char: Char) -> Bool {
  char is '\n' | '\r' | '\u{b}' | '\u{c}' | '\u{85}' | '\u{2028}' | '\u{2029}'
}

// These are the characters whose key is the ordinary space.
pub fn is_space(char: Char) -> Bool {
  char is ' ' | '\u{a0}' | '\u{2000}'..='\u{200a}' | '\u{202f}' | '\u{205f}' | '\u{3000}'
}

// The key of a ッ that may be read つ. Any other ッ has the key っ.
const either_tsu: Char = 'ッ'

// After a kanji or a sign, a ッ can be the つ of 三ッ沢 or the っ of 江戸ッ子. Each such ッ gets a
// key that matches both.
pub fn with_tsu(take letters: List<Letter>, text: Str) -> List<Letter> {
  proved require lie_in(letters, text.bytes)
  claim lie_in(result, text.bytes)

  for at in 1..letters.size {
    if letters[at].key != 'っ' or not is_katakana(letters[at], text) { continue }
    if letters[at - 1].kind is :kanji | :sign { letters[at].key = either_tsu }
  }

  letters
}

pub fn is_katakana(letter: Letter, text: Str) -> Bool {
  proved require lie_in([letter], text.bytes)

  letter.kind == :kana and first_char(text[letter.start..letter.end]) is not 'ぁ'..='ゔ'
}

// A letter includes any marks that combine with it, so that no annotation comes between them.
fn each_letter(text: Str) -> List<Letter> {
  claim lie_in(result, text.bytes)

  var letters = List<Letter>(), start = 0, is_indent = true
  for grapheme in unicode.graphemes(text) {
    invariant start <= text.size and _rest.rest.bytes == text.bytes[start..]
    invariant lie_in(letters, text.bytes) and every letter in letters { letter.end <= start }

    end = start + grapheme.size

    // Nothing combines with an indent, or indenting a line could change its first letter.
    var marks = grapheme
    if is_indent and marks.next_char() is some(first) and is_space(first) and not marks.is_empty() {
      letters.push(Letter { kind: :punctuation, key: ' ', start, end: end - marks.size })
      start = end - marks.size
    }

    // CR LF is one letter even with spaces between them, as it is once a reading has lost those.
    if grapheme == "\n"
        and letters.find_last_where(letter => letter.key != ' ') is some(at)
        and text[letters[at].start..letters[at].end] == "\r" {
      start = letters[at].start
      letters.truncate(at)
    }

    (kind, key) = classify(text[start..end])
    letters.push(Letter { kind, key, start, end })
    is_indent = is_line_break(key) or (is_indent and key == ' ')
    start = end
  }

  letters
}

// Gives each 々 the key of the kanji before it.
pub fn with_repeats(take letters: List<Letter>) -> List<Letter> {
  claim have_same_places(result, old letters)

  for at in 1..letters.size {
    if letters[at].key == '々' and letters[at - 1].kind == :kanji {
      letters[at].key = letters[at - 1].key
    }
  }

  letters
}

// Says whether a letter with the key `written` can be read as one with the key `heard`.
fn matches(written: Char, heard: Char) -> Bool {
  heard == written or (written == either_tsu and heard is 'っ' | 'つ')
}

// Says whether the letters from `start` on begin with a match for each of these keys.
pub fn stand_at(keys: [Char], letters: [Letter], start: Size) -> Bool {
  claim result == are_at(keys, letters, start)

  if start > letters.size - keys.size { return false }
  for at, key in keys {
    if not matches(key, letters[start + at].key) { return false }
  }

  true
}

pub spec fn are_at(keys: [Char], letters: [Letter], start: Int) -> Bool {
  0 <= start <= letters.size - keys.size
    and every at, key in keys { matches(key, letters[start + at].key) }
}

fn classify(grapheme: Str) -> (Kind, Char) {
  proved require grapheme.size > 0

  written = first_char(grapheme)
  normal = unicode.nfkc(grapheme)

  // The normal form of a mark that stands alone, such as ゛, has a space to carry it.
  is_lone_mark = normal.starts_with(" ") and unicode.category(written) != :space_separator
  if unicode.grapheme_count(normal) == 1 and not is_lone_mark {
    key = to_hiragana(first_char(normal))
    if key_if_set_apart(grapheme, key) is some(own) and is_letter_or_digit(key) {
      return (:sign, own)
    }

    return (kind_of(key), key)
  }

  // One character stands for several, as in ㌔, ℃ and …, and none of them can be its key. The
  // letters of ™ and ℠ aren't read aloud, any more than ® is.
  is_silent = written is '™' | '℠' or normal.char_list().all(char => kind_of(char) == :punctuation)
  (if is_silent { :punctuation } else { :sign }, written)
}

// The normal form doesn't tell ², ①, ㋐ or Ⅹ from the plain character, but a reader does.
fn key_if_set_apart(grapheme: Str, plain: Char) -> Char? {
  proved require grapheme.size > 0

  // No one character stands for a letter in a combining circle or square. Its key is in the planes
  // from 4 to 11, which Unicode leaves empty.
  code = u32(plain) % 0x40000
  for char in grapheme.chars {
    if char == '\u{20dd}' { return Char.of(0x40000 + code) }
    if char == '\u{20de}' { return Char.of(0x80000 + code) }
  }

  written = first_char(grapheme)
  is_circled_or_squared = written is '①'..='⓪' | '㉄'..='㋾' | '🄫'..='🉑'
  is_roman_numeral = written is 'Ⅰ'..='ⅿ'
  if is_raised_or_lowered(written) or is_circled_or_squared or is_roman_numeral {
    written
  } else {
    none
  }
}

fn is_raised_or_lowered(char: Char) -> Bool {
  match char {
    'ª' | 'º' | '¹' | '²' | '³' | '⁰'..='ₜ' | '㆒'..='㆟' => true
    // The rest are modifier letters, such as ʰ and ᵢ.
    'ʰ'..='ˤ' | 'ჼ' | 'ᴬ'..='ᶿ' | 'ⱼ' | 'ⱽ' | 'ⵯ' | 'ꚜ' | 'ꚝ' | 'ꝰ' => true
    '\u{a7f1}'..='\u{a7f9}' | '\u{ab5c}'..='\u{ab5f}' | '\u{ab69}' => true
    '\u{10781}'..='\u{107ba}' | '\u{1e030}'..='\u{1e06d}' => true
    else => false
  }
}

fn is_letter_or_digit(key: Char) -> Bool { unicode.is_letter(key) or unicode.is_digit(key) }

fn first_char(text: Str) -> Char {
  proved require text.size > 0

  var rest = text
  rest.next_char() else never  // A grapheme is never empty.
}

fn to_hiragana(char: Char) -> Char {
  if char is not 'ァ'..='ヶ' { return char }
  Char.of(u32(char) - u32('ァ') + u32('ぁ')) else never  // Each of these katakana has a hiragana.
}

fn kind_of(key: Char) -> Kind {
  match key {
    'ぁ'..='ゔ' | 'ヷ'..='ヺ' | 'ㇰ'..='ㇿ' | 'ー' => :kana
    // The small ヵ and ヶ look like kana, but they abbreviate 箇, and their shapes don't give their
    // sounds.
    'ゕ' | 'ゖ' | '〆' => :kanji
    '%' | '&' | '+' | '=' | '@' | '#' | '×' | '÷' | '°' | '〒' => :sign
    _ if unicode.script(key) == :han => :kanji
    _ if is_letter_or_digit(key) => :sign
    // Fonts put rare kanji, such as those in names, at private-use code points.
    _ if unicode.category(key) is :currency_symbol | :private_use => :sign
    else => :punctuation
  }
}
