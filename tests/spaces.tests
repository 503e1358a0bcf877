// Examples of readings with spaces, as a user of the package sees them.
import furigana { Dictionary, KnownKanji, Stretch, align, annotate }
import ./helpers { dictionary_of, plain, ruby }

test "a reading may have spaces between its words" {
  gap = each(" ", "\u{3000}", "  ", "\u{3000}\u{3000}", "\u{a0}", "\u{2009} ")
  expect annotate("私は学校へ行きます。", "わたしは{gap}がっこうへ{gap}いきます。")
    == "[私|わたし]は[学校|がっこう]へ[行|い]きます。"
  expect annotate("これはペンです", "これは{gap}ペン{gap}です") == "これはペンです"
  expect annotate("3月に行く", "3{gap}がつに{gap}いく") == "3[月|がつ]に[行|い]く"
}

test "a reading may have spaces inside a word, and at either end" {
  expect annotate("食べる", each("た べ る", " たべる", "たべる ", " たべる ")) == "[食|た]べる"
  expect annotate("", " ") == ""
}

test "a space between two pieces belongs to neither" {
  names = dictionary_of("山田 やまだ, 太郎 たろう")
  expect annotate("山田太郎", "ヤマダ\u{3000}タロウ", names) == "[山田|ヤマダ][太郎|タロウ]"
  expect annotate("山田太郎", "ヤマダ\u{3000}タロウ", names, KnownKanji("山田"))
    == "山田[太郎|タロウ]"
  expect align("山田太郎", " ヤマダ\u{3000}タロウ ", names) == [
    plain("", " "),
    ruby("山田", "ヤマダ"),
    plain("", "\u{3000}"),
    ruby("太郎", "タロウ"),
    plain("", " "),
  ]

  expect align("食べ物", "た べ もの")
    == [ruby("食", "た"), plain("べ", " べ "), ruby("物", "もの")]
}

test "a segment keeps a space in its middle, or the segments wouldn't spell the reading" {
  expect align("山田太郎", "やまだ たろう") == [ruby("山田太郎", "やまだ たろう")]
}

test "brackets leave out a space in the middle of an annotation" {
  expect annotate("山田太郎", "やまだ たろう") == "[山田太郎|やまだたろう]"
  expect annotate("学校", "が っ こ\u{3000}う", dictionary_of("学 がく, 校 こう"))
    == "[学|がっ][校|こう]"
  expect annotate("物の怪", "もの の け", if_ambiguous: :share) == "[物の怪|もののけ]"
  expect annotate("画", "ｶ ﾞ") == "[画|ｶﾞ]"
}

test "a space doesn't stop a sound from changing" {
  expect annotate("腕時計を買う", "うで どけいを かう", dictionary_of("腕 うで, 時計 とけい"))
    == "[腕|うで][時計|どけい]を[買|か]う"
  expect annotate("学校", "がっ こう", dictionary_of("学 がく, 校 こう")) == "[学|がっ][校|こう]"
  expect annotate("反応", "はん のう", dictionary_of("反 はん, 応 おう")) == "[反|はん][応|のう]"
}

test "a space doesn't part a kana from its voicing mark" {
  expect annotate("山が", each("やまｶ ﾞ", "やまか\u{3000}\u{3099}")) == "[山|やま]が"
  expect annotate("山か", each("やまｶ ﾞ", "やまか\u{3000}\u{3099}")) fails :mismatch
}

test "a space doesn't help to place kana" {
  expect annotate("今日は花見", "きょうは はなみ") fails :ambiguous(Stretch {
    text: "今日は花見",
    reading: "きょうははなみ",
  })

  expect annotate("今日は花見", "きょうは はなみ", dictionary_of("今日 きょう"))
    == "[今日|きょう]は[花見|はなみ]"
}

test "a reading is refused as it would be without its spaces" {
  expect annotate("食べる", "の む") fails :mismatch
  expect annotate("山", " ") fails :mismatch
  expect annotate("がっこう", " がっ 校") fails :stray_character("校")
}

test "a phrase with a space of its own needs it repeated everywhere or nowhere" {
  gap = each(" ", "\u{3000}", "\u{a0}")
  expect annotate("山田{gap}太郎", "やまだ たろう") == "[山田|やまだ]{gap}[太郎|たろう]"
  expect annotate("私は{gap}学校へ行く", "わたしは がっこうへ いく") fails :mismatch
}

test "an indent isn't a space of the phrase's own, and stays in the output" {
  reading = each("", "\u{3000}") + "わたしは がっこうへ いく"
  expect annotate("\u{3000}私は学校へ行く", reading)
    == "\u{3000}[私|わたし]は[学校|がっこう]へ[行|い]く"
  expect align("\u{3000}山へ", " やま へ")
    == [plain("\u{3000}", " "), ruby("山", "やま"), plain("へ", " へ")]
}

test "the spaces at either end of any line aren't the phrase's own" {
  gap = each("\n", "\r\n", "\u{2028}")
  reading = "やまへ いく{each("", gap + gap)}かわで あそぶ"
  expect annotate("  山へ行く {gap} {gap}\u{3000}川で遊ぶ\u{a0}", reading)
    == "  [山|やま]へ[行|い]く {gap} {gap}\u{3000}[川|かわ]で[遊|あそ]ぶ\u{a0}"
}

test "an indent doesn't hide a mark that would combine with it" {
  expect annotate("\u{3000}ﾟ･*山へ", "ﾟ･*やま へ") == "\u{3000}ﾟ･*[山|やま]へ"
}

test "spaces between a CR and its LF are at the end of the line" {
  expect annotate("\r \n\n", "\r \n\n") == "\r \n\n"
  expect annotate("山\r \n川\n", "やま\r{each("", " ")}\nかわ\n") == "[山|やま]\r \n[川|かわ]\n"
}

test "a phrase with a space inside a line still has to have its indent repeated with that" {
  expect annotate(" 山田 太郎", " やまだ たろう") == " [山田|やまだ] [太郎|たろう]"
  expect annotate(" 山田 太郎", "やまだ たろう") fails :mismatch
}

test "a tab, a line break or a zero-width space doesn't count as a space, in a reading or a phrase" {
  blank = each("\t", "\n", "\r\n", "\u{200b}", "\u{1680}")
  expect annotate("食べる", "た{blank}べる") fails :stray_character(blank)
  expect annotate("山{blank}川", "やま {blank} かわ") == "[山|やま]{blank}[川|かわ]"
}

test "an entry's reading can't have a space" {
  var dictionary = Dictionary()
  expect dictionary.add("山田", ["やま だ"]) fails :not_kana("やま だ")
  expect dictionary.add("食べる", ["た べる"]) fails :not_kana("た べる")
}
