// Examples of raised, lowered, circled and squared characters, as a user of the package sees them.
import furigana { KnownKanji, annotate }
import ./helpers { dictionary_of }

test "a reading may repeat a plain digit, and still read a raised or circled one aloud" {
  expect annotate("20m²の部屋", "20へいほうめーとるのへや")
    == "20[m²|へいほうめーとる]の[部屋|へや]"
  expect annotate("CO₂を25%減らす", "しーおーつーを25%へらす")
    == "[CO₂|しーおーつー]を25%[減|へ]らす"
  expect annotate("①1人で行く", "①ひとりでいく") == "①[1人|ひとり]で[行|い]く"
}

test "a reading can repeat a digit in another width, but not ① as 1 or Ⅹ as X" {
  expect annotate("①山", "1やま") fails :stray_character("1")
  expect annotate("Ⅹ章", "Xしょう") fails :stray_character("X")
  expect annotate("２０人", "20にん") == "２０[人|にん]"
}

test "a circled kana is a sign, which may be listed" {
  var dictionary = dictionary_of("朝 あさ")
  expect annotate("㋐朝", "あさ", dictionary) == "[㋐朝|あさ]"
  expect annotate("㋐朝", "㋐あさ", dictionary) == "㋐[朝|あさ]"

  dictionary.add("㋐", ["あ"])
  expect annotate("㋐朝", "ああさ", dictionary) == "[㋐|あ][朝|あさ]"
}

test "a circled kanji is neither known nor listed with the plain one" {
  expect annotate("㊙", "まるひ", known: KnownKanji("秘")) == "[㊙|まるひ]"
  expect annotate("秘", "ひ", known: KnownKanji("㊙")) == "[秘|ひ]"
  expect annotate("㊙\u{fe0f}", "まるひ", known: KnownKanji("㊙")) == "㊙\u{fe0f}"
  expect annotate("㊙話", "ひわ", dictionary_of("秘 ひ, 話 わ")) == "[㊙話|ひわ]"
}

test "a combining circle or square makes a letter a sign of its own" {
  frame = each("\u{20dd}", "\u{20de}")
  expect annotate("ア{frame}朝", "あさ") == "[ア{frame}朝|あさ]"
  expect annotate("１{frame}2{frame}1人", "1{frame}にひとり") == "１{frame}[2{frame}1人|にひとり]"
}

test "a raised or circled mark is still punctuation" {
  mark = each("⁻", "₍", "™", "❶", "🅐", "㉈", "!\u{20dd}")
  expect annotate("{mark}山", "やま") == "{mark}[山|やま]"
}

test "a keycap is its digit in emoji style" {
  keycap = "1\u{fe0f}\u{20e3}"
  expect annotate("{keycap}山", "1やま") == "{keycap}[山|やま]"
  expect annotate("{keycap}1人", "{keycap}ひとり") fails :mismatch
}

test "a bullet that's a sign needs a sound, unless the reading repeats it" {
  dictionary = dictionary_of("山 やま, 田 た")
  known = KnownKanji("山田")
  expect annotate("①山田", "やまだ", dictionary, known) == "[①山田|やまだ]"
  expect annotate("①山田", "①やまだ", dictionary, known) == "①山田"
  expect annotate("①これは本", "これはほん") fails :mismatch
}

test "the ＝ in a name is a sign, so the reading can't leave it out" {
  expect annotate("ジャン＝ジャック", "じゃんじゃっく") fails :mismatch
  expect annotate("ジャン＝ジャック", "じゃん=じゃっく") == "ジャン＝ジャック"
}
