// Examples of a full-size ケ, which may stand for ヶ or be the kana.
import furigana { Stretch, align, annotate }
import random
import ./helpers { dictionary_of, with_common_kanji }

test "a full-size ケ stands for ヶ if it isn't read as け" {
  expect with_common_kanji("霞ケ関", "かすみがせき") == "[霞|かすみ][ケ|が][関|せき]"
  expect annotate("3ケ月", "さんかげつ") == "[3ケ月|さんかげつ]"
  expect annotate("負ケ戦", "まけいくさ") == "[負|ま]ケ[戦|いくさ]"
  expect annotate("負け戦", "かちいくさ") fails :mismatch
  expect annotate("紙ケース", "かみこーす") fails :mismatch
}

test "々 repeats a full-size ケ as it does a small one" {
  counter = each("ヶ", "ケ")
  expect with_common_kanji("山{counter}々", "やまがが") == "[山|やま][{counter}|が][々|が]"
}

test "a learner knows a full-size ケ if they know a word that has it for ヶ" {
  expect with_common_kanji("霞ケ関", "かすみがせき", each("一ヶ月", "一ケ月"))
    == "[霞|かすみ]ケ[関|せき]"
  expect with_common_kanji("霞ケ関", "かすみがせき", "紙ケース") == "[霞|かすみ][ケ|が][関|せき]"
}

test "a け elsewhere in the reading isn't taken for a ケ that stands for ヶ" {
  ke = each("ケ", "ｹ")
  expect annotate("茅{ke}崎警察署", "ちがさきけいさつしょ")
    == "[茅{ke}崎警察署|ちがさきけいさつしょ]"
  expect annotate("八{ke}岳", "やつがたけ") == "[八{ke}岳|やつがたけ]"
  expect annotate("3{ke}月だけ", "さんかげつだけ") == "[3{ke}月|さんかげつ]だけ"
  expect with_common_kanji("霞{ke}関の負{ke}戦", "かすみがせきのまけいくさ")
    == "[霞|かすみ][{ke}|が][関|せき]の[負|ま]{ke}[戦|いくさ]"
}

test "a ケ that could be either letter shares its run's annotation, unless known readings settle it" {
  expect annotate("受ケ方", "うけかた") == "[受ケ方|うけかた]"
  expect annotate("池ケ谷", "いけがや") == "[池ケ谷|いけがや]"
  expect annotate("出掛ケ", "でかけ") == "[出掛|でか]ケ"

  dictionary = dictionary_of("受 う, 方 かた, 池 いけ, 谷 や")
  expect annotate("受ケ方", "うけかた", dictionary) == "[受|う]ケ[方|かた]"
  expect annotate("池ケ谷", "いけがや", dictionary) == "[池|いけ][ケ|が][谷|や]"
}

test "a ケ inside a run isn't judged by the sounds of the kanji around it" {
  dictionary = dictionary_of(each("", "池田 いけだ, 谷 や"))
  expect annotate("池田ケ谷", "いけだのや", dictionary) == "[池田ケ谷|いけだのや]"
  expect annotate("出掛ケ先", "でかけさき") == "[出掛|でか]ケ[先|さき]"
  expect annotate("仕掛ケ花火", "しかけはなび") == "[仕掛|しか]ケ[花火|はなび]"
}

test "the guess for a ケ leaves just one kana for each kanji or stretch of signs" {
  expect annotate("1000ケ受付", "せんこうけつけ") == "[1000ケ受付|せんこうけつけ]"

  // This guess is wrong, which is why the README says to write ヶ here.
  expect annotate("池ケ谷", "いけのや") == "[池|い]ケ[谷|のや]"
}

test "a ケ that isn't known to be the kana doesn't help to place other kana" {
  expect annotate("負ケの物語", "まけのものがたり") fails :ambiguous(_)
  expect annotate("負けの物語", "まけのものがたり") == "[負|ま]けの[物語|ものがたり]"
}

test "a reading that's listed for ヶ counts for a full-size ケ" {
  dictionary = dictionary_of("池 いけ, ヶ の, 谷 や")
  expect annotate("池ケ谷", "いけのや", dictionary) == "[池|いけ][ケ|の][谷|や]"
  expect annotate("池ｹ谷", "ｲｹﾉﾔ", dictionary) == "[池|ｲｹ][ｹ|ﾉ][谷|ﾔ]"
}

test "a ケ is the kana if its own piece is read け, and not if that only has a け in it" {
  dictionary = dictionary_of("負 ま, 戦 いくさ, ヶ の け たけ")
  expect annotate("負ケ戦", "まけいくさ", dictionary) == "[負|ま]ケ[戦|いくさ]"
  expect annotate("負ケ戦", "またけいくさ", dictionary) == "[負|ま][ケ|たけ][戦|いくさ]"
}

test "a ケ may stand for ヶ next to hiragana, but not next to katakana" {
  expect annotate("3ケの池の物語", "さんこのいけのものがたり", dictionary_of("池 いけ"))
    == "[3ケ|さんこ]の[池|いけ]の[物語|ものがたり]"
  expect annotate("ひばりケ丘", "ひばりがおか") == "ひばり[ケ丘|がおか]"
  expect annotate("負ケた", "まけた") == "[負|ま]ケた"
  expect annotate("ハレとケ", "はれとけ") == "ハレとケ"
  expect annotate("カラオケ会館", "からおけかいかん") == "カラオケ[会館|かいかん]"
  expect annotate("カラオケ", "からおこ") fails :mismatch
  expect annotate("8ケマッチ", "はっこまっち") fails :mismatch
  expect annotate("8ヶマッチ", "はっこまっち") == "[8ヶ|はっこ]マッチ"
}

test "words settle whether a ケ is the kana" {
  expect annotate("竹ケ鼻", "たけはな", dictionary_of("竹ヶ鼻 たけはな")) == "[竹ケ鼻|たけはな]"
  expect annotate("今日受ケ方", "きょううけかた", dictionary_of("今日 きょう, 受 う, 方 かた"))
    == "[今日|きょう][受|う]ケ[方|かた]"
}

// Each of these is followed by its number of kanji and unbroken stretches of signs.
const beside_ke: List<(Text, Size)> = [
  ("山", 1),
  ("山々", 2),
  ("山・山", 2),
  ("1000", 1),
  ("山25%山", 3),
  ("1,000山", 3),
]

// Gives each kanji or stretch one kana, which is likely to be one that a ケ could be read as.
fn with_fewest_kana(edit rng: random.Rng) -> Stretch {
  (text, size) = beside_ke[rng.below(beside_ke.size)]
  sounds = "けかがこの".char_list()
  Stretch {
    text,
    reading: Text.from_chars(List.filled_by(size, _ => sounds[rng.below(sounds.size)])),
  }
}

test "a ケ that can stand on just one kana is judged by that one" (seed: u32) {
  var rng = random.new(seed)
  (before, after) = (with_fewest_kana(edit rng), with_fewest_kana(edit rng))
  for sound in "け か が こ の".words() {
    meant = if sound == "け" { "け" } else { "ヶ" }
    reading = "{before.reading}{sound}{after.reading}"
    expected = align("{before.text}{meant}{after.text}", reading, if_ambiguous: :share)
    segments = align("{before.text}ケ{after.text}", reading, if_ambiguous: :share)
    expect segments.map(segment => segment.text.replace("ケ", meant))
      == expected.map(segment => segment.text)
    expect segments.map(segment => segment.reading) == expected.map(segment => segment.reading)
  }
}
