// Returns the form that a known reading takes between `before` and the rest of the reading.
fn form(known: Str, before: Str, rest: Str, is_word: Bool = false) -> Text? {
  start = before.char_count()
  end = try end_of(known.char_list(), letters.split("{before}{rest}"), start, is_word)
  rest.first_chars(end - start)
}

test "a reading may stay as it is" {
  expect form("かみ", "", "かみさま") == "かみ"
  expect form("かみ", "", "か") is none
  expect form("かみ", "", "かめ") is none
}

test "a first sound may be voiced" {
  expect form("かみ", "て", "がみ") == "がみ"
  expect form("はし", "いし", "ばし") == "ばし"
  expect form("ほ", "さん", "ぽ") == "ぽ"
  expect form("ほん", "3", "ぼん") == "ぼん"
  expect form("ち", "はな", "ぢ") == "ぢ"
  expect form("つま", "いな", "ずま") == "ずま"
}

test "voicing needs a word before it, and changes only the first sound, and only one way" {
  expect form("かみ", each("", "て、"), "がみ") is none
  expect form("たか", "て", "たが") is none
  expect form("がみ", "て", "かみ") is none
  expect form("なみ", "て", "にみ") is none
}

test "a vowel may take on the ん before it" {
  expect form("おう", "はん", "のう") == "のう"
  expect form("おう", "はな", "のう") is none
}

test "a last sound may double the consonant after it" {
  expect form("がく", "", "がっこう") == "がっ"
  expect form("いち", "", "いっぽん") == "いっ"
  expect form("じゅう", "", "じゅっかい") == "じゅっ"
  expect form("じゅう", "", "じっかい") == "じっ"
  expect form("はつ", "しゅっ", "ぱっしん") == "ぱっ"
}

test "doubling needs a consonant to double, and a sound that can be cut short" {
  expect form("がく", "", each("がっ", "がっもん")) is none
  expect form("じゅう", "", "じっ") is none
  expect form("こう", "", "こっか") is none
  expect form("く", "", "っか") is none
}

test "a じゅう that ends a longer reading changes only in a word" {
  changed = each("さんじゅっ", "さんじっ", "ざんじゅっ", "ざんじっ")
  expect form("さんじゅう", "て", "{changed}かい", is_word: true) == changed
  expect form("さんじゅう", "て", "{changed}かい") is none
  expect form("さんじゅう", "て", changed + each("", "まい"), is_word: true) is none
}

test "a word's inner sounds stay as they're listed" {
  expect form("じゅうさん", "", each("じゅっさん", "じっさん"), is_word: true) is none
  expect form("にじゅう", "", each("にっかい", "にしっかい", "ごじっかい"), is_word: true) is none
  expect form("がくこう", "", "がっこう", is_word: true) is none
  expect form("てかみ", "", "てがみ", is_word: true) is none
  expect form("やきゅう", "", each("やきゅっか", "やきっか"), is_word: true) is none
}

fn hiragana() -> List<Char> {
  List.filled_by(84, at => 0x3041 + at).filter_map(code => Char.of(u32(code)))
}

// Each word is a first sound, and another that it can turn into after `before`.
fn first_sound_changes(before: Str) -> Text {
  var changes = List<Text>()
  for changed in hiragana() {
    heard = letters.split("{before}{changed}")
    for sound in hiragana() {
      if sound != changed and end_of([sound], heard, 1) == 2 { changes.push("{sound}{changed}") }
    }
  }

  changes.join(" ")
}

test "of all pairs of kana, only these are changes of a first sound" {
  voiced = "かが きぎ くぐ けげ こご さざ しじ ちじ すず つず せぜ そぞ ただ ちぢ つづ てで とど"
  linked = "あな いに うぬ えね おの"
  from_h = "はば はぱ ひび ひぴ ふぶ ふぷ へべ へぺ ほぼ ほぽ"
  expect first_sound_changes("て") == "{voiced} {from_h}"
  expect first_sound_changes("ん") == "{voiced} {linked} {from_h}"
}

test "of all kana, only these are cut short, and only these are doubled" {
  cut_short = hiragana().filter(last => last != 'っ' and form("が{last}", "", "がっか") == "がっ")
  doubled = hiragana().filter(next => form("がく", "", "がっ{next}") == "がっ")
  expect Text.from_chars(cut_short) == "きくちつり"
  expect Text.from_chars(doubled) == "かきくけこさしすせそたちつてとぱぴぷぺぽ"
}
