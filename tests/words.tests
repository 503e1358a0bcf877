// Examples of listed words, as a user of the package sees them.
import furigana { KnownKanji }
import ./helpers { dictionary_of, plain, ruby }

fn annotate(phrase: Str, reading: Str, entries: Str, known: Str = "") -> Text {
  furigana.annotate(phrase, reading, dictionary_of(entries), KnownKanji(known))
}

test "a listed word is one piece of its run" {
  entries = "昨日 きのう, 友 とも, 達 たち"
  expect annotate("昨日友達に会った", "きのうともだちにあった", entries)
    == "[昨日|きのう][友|とも][達|だち]に[会|あ]った"
  expect furigana.align("昨日友", "キノウトモ", dictionary_of(entries), KnownKanji("日昨"))
    == [plain("昨日", "キノウ"), ruby("友", "トモ")]
}

test "a word keeps its annotation while any of it is new, and its neighbors needn't" {
  expect annotate(
    "昨日友達に会った",
    "きのうともだちにあった",
    "昨日 きのう, 友 とも, 達 たち",
    each("友日", "友昨"),
  ) == "[昨日|きのう]友[達|だち]に[会|あ]った"
  expect annotate("20日間", "はつかかん", "20日 はつか, 間 かん", "2日間") == "[20日|はつか]間"
}

test "a kanji with no readings doesn't take what a word leaves" {
  expect annotate(
    "昨日友達に会った",
    "きのうともだちにあった",
    each("昨日 きのう", "昨日 きのう, 友 とも"),
  ) == "[昨日友達|きのうともだち]に[会|あ]った"
}

test "a word's first and last sounds may change" {
  expect annotate("腕時計", "うでどけい", "腕 うで, 時計 とけい") == "[腕|うで][時計|どけい]"
  expect annotate("音楽家", "おんがっか", "音楽 おんがく, 家 か") == "[音楽|おんがっ][家|か]"

  twenty = each("にじゅっ", "にじっ")
  expect annotate("２０回", "{twenty}かい", "20 にじゅう, 回 かい") == "[２０|{twenty}][回|かい]"
  expect annotate("廿回", "{twenty}かい", "廿 にじゅう, 回 かい") == "[廿回|{twenty}かい]"
}

test "a word doesn't cover signs that the reading repeats" {
  expect annotate("20回", "20かい", "20 にじゅう, 回 かい") == "20[回|かい]"
}

test "a word gives way to smaller entries that account for it" {
  words = "日本 にほん, 日本語 にほんご, 学校 がっこう"
  expect annotate("日本語学校", "にほんごがっこう", words) == "[日本語|にほんご][学校|がっこう]"
  expect annotate("日本語学校", "にほんごがっこう", "{words}, 語 ご, 学 がく, 校 こう, 語学 ごがく")
    == "[日本|にほん][語|ご][学|がっ][校|こう]"
}

test "a word gives way to smaller entries only for the sounds that they account for" {
  entries = "今日 きょう こんにち, 今 こん, 日 にち, 中 じゅう, 的 てき"
  expect annotate("今日中", "きょうじゅう", entries) == "[今日|きょう][中|じゅう]"
  expect annotate("今日的", "こんにちてき", entries) == "[今|こん][日|にち][的|てき]"

  // A reading of one kana can't be cut short.
  expect annotate("地区会", "ちっかい", "地区 ちく, 地 ち, 区 く, 会 かい")
    == "[地区|ちっ][会|かい]"
}

test "a word gives way even if smaller entries account for it in several ways" {
  expect annotate("小牛肉", "こうしにく", "小牛 こうし, 肉 にく, 小 こ こう, 牛 うし し")
    == "[小牛肉|こうしにく]"
}

test "words that overlap divide a run in several ways" {
  entries = "大学 だいがく, 学生 がくせい, 大 だい, 生 せい" + each("", ", 大学生 だいがくせい")
  expect annotate("大学生", "だいがくせい", entries) == "[大学生|だいがくせい]"
  expect annotate("大学生", "だいがくせい", "{entries}, 学 がく") == "[大|だい][学|がく][生|せい]"
}

test "a word never reaches across a space or punctuation" {
  gap = each(" ", "・", "\u{200b}")
  entries = "山田 やまだ, 太郎 たろう"
  expect annotate("山田{gap}太郎", "やまだたろう", entries) == "[山田|やまだ]{gap}[太郎|たろう]"
  expect annotate("山{gap}田太郎", "やまだたろう", entries) == "[山{gap}田太郎|やまだたろう]"
}

test "ケ and 々 count in a word as what they stand for" {
  ke = each("ヶ", "ケ", "ｹ")
  expect annotate("霞{ke}関駅", "かすみがせきえき", "霞{each("ヶ", "ケ")}関 かすみがせき, 駅 えき")
    == "[霞{ke}関|かすみがせき][駅|えき]"
  expect annotate("学生々活", "がくせいせいかつ", "学生 がくせい, 生活 せいかつ")
    == "[学生|がくせい][々活|せいかつ]"
}

test "an entry for 々 isn't used after a kanji, but a word that has 々 is" {
  expect annotate("酒々井", "しすい", "酒 し, 々 す, 井 い") == "[酒々井|しすい]"
  expect annotate("酒々井駅", "しすいえき", "酒々井 しすい, 駅 えき") == "[酒々井|しすい][駅|えき]"
}

test "words settle where the kana stand" {
  expect furigana.annotate("今日は花見", "きょうははなみ") fails :ambiguous(_)
  expect annotate("今日は花見", "きょうははなみ", each("今日 きょう", "花見 はなみ"))
    == "[今日|きょう]は[花見|はなみ]"
  expect annotate("20回は花見", "にじっかいははなみ", "20 にじゅう, 回 かい")
    == "[20|にじっ][回|かい]は[花見|はなみ]"
}

test "a run is accounted for even if its words divide it in several ways" {
  expect annotate(
    "大学生は花見",
    "だいがくせいははなみ",
    "大学 だいがく, 学生 がくせい, 大 だい, 生 せい",
  ) == "[大学生|だいがくせい]は[花見|はなみ]"
}

test "a word settles nothing if it's split, or is only part of its run" {
  expect annotate("今 日は花見", "きょうははなみ", "今日 きょう") fails :ambiguous(_)
  expect annotate("僕今日は花見", "ぼくきょうははなみ", "今日 きょう") fails :ambiguous(_)
}

test "an entry's runs apply whatever kana are beside them" {
  expect annotate("今日手伝った", "きょうてつだった", "今日 きょう, 手伝う てつだう")
    == "[今日|きょう][手伝|てつだ]った"
  expect annotate("今日食べた物", "きょうたべたもの", "今日 きょう, 食べ物 たべもの")
    == "[今日|きょう][食|た]べた[物|もの]"
}
