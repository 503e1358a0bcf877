import ./letters { split }

fn kinds(text: Str) -> List<Kind> { split(text).map(letter => letter.kind) }
fn keys(text: Str) -> Text { Text.from_chars(split(text).map(letter => letter.key)) }

test "each letter has its kind" {
  expect kinds("あんゔァヴヷーｶﾞｰ").all(kind => kind == :kana)
  expect kinds("漢𠮷々〇〆ヶヵ").all(kind => kind == :kanji)
  expect kinds("3３AＡα%％¥℃㌔①ゞ\u{e000}").all(kind => kind == :sign)
  expect kinds("&+=@#×÷°〒").all(kind => kind == :sign)
  expect kinds("、。「」・…〜☆😀 　\n[|]").all(kind => kind == :punctuation)
}

test keys {
  "人々、々"    => "人人、々"
  "カタカナ"    => "かたかな"
  "ｶﾞｯｺｰ"       => "がっこー"
  "か\u{3099}"  => "が"
  "葛\u{e0100}" => "葛"
  "\u{fa19}"    => "神"
  "３Ａ！"      => "3A!"
  "㌔…"         => "㌔…"
}

// The proofs take a letter's kind as given, so these go through the whole of each script.
fn kinds_from(first: Char, last: Char) -> Set<Kind> {
  var found = Set<Kind>()
  for code in u32(first)..=u32(last) {
    if Char.of(code) is some(char) { found.extend(kinds("{char}")) }
  }

  found
}

test "every hiragana, katakana and half-width kana is phonetic" {
  (first, last): (Char, Char) =
    each(('ぁ', 'ゔ'), ('ァ', 'ヴ'), ('ヷ', 'ヺ'), ('ㇰ', 'ㇿ'), ('ｦ', 'ﾝ'))
  expect kinds_from(first, last).keys() == [:kana]
}

test "each katakana has its hiragana's key" {
  for code in u32('ぁ')..=u32('ゖ') {
    hiragana = Char.of(code) else never
    katakana = Char.of(code + 0x60) else never
    expect keys("{hiragana}{katakana}") == "{hiragana}{hiragana}"
  }
}

test "every ideograph in the main blocks is a kanji" {
  (first, last): (Char, Char) = each(
    ('\u{3400}', '\u{4dbf}'),
    ('\u{4e00}', '\u{9fff}'),
    ('\u{f900}', '\u{fa6d}'),
    ('\u{20000}', '\u{2a6df}'),
  )

  expect kinds_from(first, last).keys() == [:kanji]
}

// Any other character is its own key, and isn't mistaken for anything.
fn with_another_normal_form() -> List<Char> {
  List
    .filled_by(0x30000, code => u32(code))
    .filter_map(code => Char.of(code))
    .filter(char => unicode.nfkc("{char}") != "{char}")
}

test "no symbol is a kanji, which a reading couldn't repeat" {
  symbols = with_another_normal_form().filter(char => unicode.script(char) != :han)
  expect Text.from_chars(symbols.filter(char => kinds("{char}") == [:kanji])) == ""
}

test "only a space matches a space" {
  marks = with_another_normal_form().filter(char => unicode.category(char) != :space_separator)
  expect Text.from_chars(marks.filter(char => keys("{char}") == " ")) == ""
}

test "a space is just what matches the ordinary one" {
  for code in 0..0x30000 {
    char = Char.of(u32(code)) else continue
    expect is_space(char) == (letters.keys_of(split("{char}")) == [' '])
  }
}

// Whether this is just another way to print the letter or digit in its normal form.
fn is_same_letter(char: Char) -> Bool {
  is_other_width = char is '\u{ff00}'..='\u{ffef}'
  is_kanji_form = char is '⺀'..='⿕' | '〸'..='〺'
  is_typeface = char is 'ℂ'..='ⅉ' | '𝐀'..='𝟿' | '\u{1ccd6}'..='\u{1ccf9}' | '🯰'..='🯹'
  is_other_shape =
    char is 'µ' | 'ſ' | 'ẛ' | 'ϐ'..='Ϲ' | 'ㄱ'..='ㆎ' or unicode.script(char) is :hebrew | :arabic
  is_canonical = unicode.nfc("{char}") == unicode.nfkc("{char}")
  is_other_width or is_kanji_form or is_typeface or is_other_shape or is_canonical
}

test "a character counts as a plain letter or digit just if it's the same one, printed another way" {
  for char in with_another_normal_form() {
    normal = unicode.nfkc("{char}")
    [plain] = normal.char_list() else continue
    if not (unicode.is_letter(plain) or unicode.is_digit(plain)) { continue }
    text = "{char}"
    if is_same_letter(char) {
      expect keys(text) == keys(normal) and kinds(text) == kinds(normal)
    } else {
      expect keys(text) == text and kinds(text) == [:sign]
    }
  }
}
