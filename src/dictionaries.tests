import unicode

fn sounds_of(dictionary: Dictionary, text: Str) -> Text {
  readings_of(dictionary, letters.split(text)).map(sounds => Text.from_chars(sounds)).join(" ")
}

test "readings add up, in either script, and each is kept once" {
  var dictionary = Dictionary()
  dictionary.add("学", ["ガク"])
  dictionary.add("学", ["がく", "まな"])
  expect sounds_of(dictionary, "学") == "がく まな"
  expect sounds_of(dictionary, "校") == ""
}

test "a word's readings add up, apart from those of its kanji" {
  var dictionary = Dictionary()
  dictionary.add("昨日", ["キノウ"])
  dictionary.add("昨", ["さく"])
  dictionary.add("昨日", ["きのう", "さくじつ"])
  expect sounds_of(dictionary, "昨日") == "きのう さくじつ"
  expect sounds_of(dictionary, "昨") == "さく"
  expect sounds_of(dictionary, each("日", "日昨", "一昨日", "昨 日")) == ""
}

test "characters that count as the same do so in a word" {
  (one, other) =
    each(("20日", "２０日"), ("葛飾", "葛\u{e0100}飾"), ("神戸", "\u{fa19}戸"), ("時時", "時々"))

  (entry, text) = each((one, other), (other, one))
  var dictionary = Dictionary()
  dictionary.add(entry, ["よみ"])
  expect sounds_of(dictionary, text) == "よみ"
}

test "only the sizes of words that start alike, and have room, are worth looking up" {
  var dictionary = Dictionary()
  for word in "日本 日本語 日本人 日本語学校 日曜大工".words() { dictionary.add(word, ["よみ"]) }
  expect entry_sizes(dictionary, letters.split("日本料理")) == [1, 2, 3]
  expect entry_sizes(dictionary, letters.split(each("日", "日光浴"))) == [1]
}

test "an entry needs a kanji or a sign, unless it's one mark" {
  var dictionary = Dictionary()
  text = each("", "あ", "これ", "ひばりケ", "。。")
  expect dictionary.add(text, ["がく"]) fails :not_one_kanji(text)
  expect dictionary.add(text, []) fails :not_one_kanji(text)
}

test "a word has no white space and no mark, even a listed one" {
  var dictionary = Dictionary()
  dictionary.add("○", ["まる"])
  text = each("山・田", "山 田", "山　田", " 山", "山田\n", "○月", "食べる。")
  expect dictionary.add(text, ["やまだ"]) fails :has_punctuation(text)
}

test "a bad reading is refused, along with the rest of its entry" {
  var dictionary = Dictionary()
  entry = each("学", "学校")
  text = each("", "gaku", "まな.ぶ", "学")
  expect dictionary.add(entry, ["がく", text]) fails :not_kana(text)
  expect dictionary == Dictionary()
}

// Shows what an entry adds to a new dictionary.
fn added_by(entry: Str, reading: Str) -> Text {
  var dictionary = Dictionary()
  dictionary.add(entry, [reading])
  dictionary.readings.keys()[Dictionary().readings.size..]
    .map(keys => Text.from_chars(keys))
    .map(text => "{text} {sounds_of(dictionary, text)}")
    .join(", ")
}

test added_by {
  "手伝う", "てつだう"         => "手伝 てつだ"
  "食べ物", "タベモノ"         => "食 た, 物 もの"
  "お土産", "おみやげ"         => "土産 みやげ"
  "日の日", "ひのにち"         => "日 ひ にち"
  "Ｔシャツ", "てぃーしゃつ"   => "T てぃー"
  "四ッ谷", "よつや"           => "四 よ, 谷 や"
  "負ケ戦", "まけいくさ"       => "負 ま, 戦 いくさ"
  "霞ケ関", "かすみがせき"     => "霞ゖ関 かすみがせき"
  "ひばりケ丘", "ひばりがおか" => "ゖ丘 がおか"
}

test "a reading has to fit its entry in one way, with no help from other entries" {
  var dictionary = Dictionary()
  dictionary.add("物", ["もの"])
  before = dictionary
  expect dictionary.add("物の怪", ["もののけ"]) fails :fits_several_ways("もののけ")
  expect dictionary.add("食べる", ["たべる", "のむ"]) fails :does_not_fit("のむ")
  expect dictionary.add("食べる", ["べる"]) fails :does_not_fit("べる")
  expect dictionary.add("3つ", ["3つ"]) fails :not_kana("3つ")
  expect dictionary == before
}

test "each EntryError explains itself" {
  expect "{EntryError.not_one_kanji("これ")}"
    == `"これ" has no kanji or sign, and isn't a single mark`
  expect "{EntryError.has_punctuation("山・田")}"
    == `"山・田" has white space or a punctuation mark`
  expect "{EntryError.not_kana("gaku")}" == `"gaku" isn't a reading in kana`
  expect "{EntryError.does_not_fit("のむ")}" == `the reading "のむ" doesn't fit its entry`
  expect "{EntryError.fits_several_ways("もののけ")}"
    == `the entry's kana fit "もののけ" in several ways`
}

fn is_accepted(text: Str) -> Bool {
  var dictionary = Dictionary()
  dictionary.add(text, ["まる"]) catch _ { return false }
  true
}

test "an entry isn't for kana, white space or anything else that has no shape of its own" {
  chars = List.filled_by(0x10000, code => u32(code)).filter_map(code => Char.of(code))
  unlistable = chars.filter(
    char => char.is_space()
      or char is 'ぁ'..='ゔ' | 'ァ'..='ヴ' | 'ー' | 'ｦ'..='ﾟ'
      or unicode.category(char) is :control | :format | :nonspacing_mark
  )
  expect Text.from_chars(unlistable.filter(char => is_accepted("{char}"))) == ""
  expect not (is_accepted("\r\n") or is_accepted(" \u{3099}"))
}
