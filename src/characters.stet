// Says what kind of letter some Unicode characters make, and which letters count as the same.
import unicode

pub type Kind =
  | kana
  | kanji
  // A digit, a letter of another script, or a symbol that's read aloud, such as %. In a phrase, the
  // dictionary can make one of any mark.
  | sign
  // Anything that has no sound, including spaces and emoji.
  | punctuation

// Returns the letter's kind and its key.
pub fn classify(grapheme: Str) -> (Kind, Char) {
  proved require grapheme.size > 0

  first = first_char(grapheme)
  normal = unicode.nfkc(grapheme)

  // The normal form of a mark that stands alone, such as ゛, has a space to carry it.
  is_lone_mark = normal.starts_with(" ") and unicode.category(first) != :space_separator
  if unicode.grapheme_count(normal) == 1 and not is_lone_mark {
    key = to_hiragana(first_char(normal))
    if key_if_set_apart(grapheme, key) is some(own) and is_letter_or_digit(key) {
      return (:sign, own)
    }

    return (kind_of(key), key)
  }

  // One character stands for several, as in ㌔, ℃ and …, and none of them can be its key. The
  // letters of ™ and ℠ aren't read aloud, any more than ® is.
  is_silent = first is '™' | '℠' or normal.char_list().all(char => kind_of(char) == :punctuation)
  (if is_silent { :punctuation } else { :sign }, first)
}

pub fn is_line_break(char: Char) -> Bool {
  char is '\n' | '\r' | '\u{b}' | '\u{c}' | '\u{85}' | '\u{2028}' | '\u{2029}'
}

// These are the characters whose key is the ordinary space.
pub fn is_space(char: Char) -> Bool {
  char is ' ' | '\u{a0}' | '\u{2000}'..='\u{200a}' | '\u{202f}' | '\u{205f}' | '\u{3000}'
}

// The normal form doesn't tell ², ①, ㋐ or Ⅹ from the plain character, but a reader does.
fn key_if_set_apart(grapheme: Str, plain: Char) -> Char? {
  proved require grapheme.size > 0

  // No one character stands for a letter in a combining circle or square. Its key is in the planes
  // from 4 to 11, which Unicode leaves empty.
  code = u32(plain) % 0x40000
  for char in grapheme.chars {
    if char == '\u{20dd}' { return Char.of(0x40000 + code) }
    if char == '\u{20de}' { return Char.of(0x80000 + code) }
  }

  first = first_char(grapheme)
  is_circled_or_squared = first is '①'..='⓪' | '㉄'..='㋾' | '🄫'..='🉑'
  is_roman_numeral = first is 'Ⅰ'..='ⅿ'
  if is_raised_or_lowered(first) or is_circled_or_squared or is_roman_numeral {
    first
  } else {
    none
  }
}

fn is_raised_or_lowered(char: Char) -> Bool {
  match char {
    'ª' | 'º' | '¹' | '²' | '³' | '⁰'..='ₜ' | '㆒'..='㆟' => true
    // The rest are modifier letters, such as ʰ and ᵢ.
    'ʰ'..='ˤ' | 'ჼ' | 'ᴬ'..='ᶿ' | 'ⱼ' | 'ⱽ' | 'ⵯ' | 'ꚜ' | 'ꚝ' | 'ꝰ' => true
    '\u{a7f1}'..='\u{a7f9}' | '\u{ab5c}'..='\u{ab5f}' | '\u{ab69}' => true
    '\u{10781}'..='\u{107ba}' | '\u{1e030}'..='\u{1e06d}' => true
    else => false
  }
}

fn is_letter_or_digit(key: Char) -> Bool { unicode.is_letter(key) or unicode.is_digit(key) }

pub fn first_char(text: Str) -> Char {
  proved require text.size > 0

  var rest = text
  rest.next_char() else never  // A grapheme is never empty.
}

fn to_hiragana(char: Char) -> Char {
  if char is not 'ァ'..='ヶ' { return char }
  Char.of(u32(char) - u32('ァ') + u32('ぁ')) else never  // Each of these katakana has a hiragana.
}

fn kind_of(key: Char) -> Kind {
  match key {
    'ぁ'..='ゔ' | 'ヷ'..='ヺ' | 'ㇰ'..='ㇿ' | 'ー' => :kana
    // The small ヵ and ヶ look like kana, but they abbreviate 箇, and their shapes don't give their
    // sounds.
    'ゕ' | 'ゖ' | '〆' => :kanji
    '%' | '&' | '+' | '=' | '@' | '#' | '×' | '÷' | '°' | '〒' => :sign
    _ if unicode.script(key) == :han => :kanji
    _ if is_letter_or_digit(key) => :sign
    // Fonts put rare kanji, such as those in names, at private-use code points.
    _ if unicode.category(key) is :currency_symbol | :private_use => :sign
    else => :punctuation
  }
}
