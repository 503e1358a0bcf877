// Examples of readings that leave out where a sentence, a quotation or a line ends.
import furigana { Stretch, annotate }
import ./helpers { dictionary_of }

test "two sentences share an annotation only on request" {
  expect annotate("昨日。明日。", "きのうあした") fails :ambiguous(Stretch {
    text: "昨日。明日",
    reading: "きのうあした",
  })

  expect annotate("昨日。明日。", "きのうあした", if_ambiguous: :share)
    == "[昨日。明日|きのうあした]。"
}

test "a known reading on either side of a sentence end or a quotation mark says where the reading divides" {
  mark = each("。 ｡ ！ ! ？ ? 「 ｢ 」 ｣ 『 』 」、「 …。".words().list())
  expect annotate(
    "昨日{mark}明日。",
    "きのうあした",
    dictionary_of(each("昨日 きのう", "明日 あした")),
  ) == "[昨日|きのう]{mark}[明日|あした]。"
}

test "a known reading beside a line break says where the reading divides" {
  gap = each("\n", "\r\n", "\r", "\n\n", "\u{b}", "\u{c}", "\u{85}", "\u{2028}", "\u{2029}")
  expect annotate("昨日{gap}学校", "きのうがっこう", dictionary_of("学校 がっこう"))
    == "[昨日|きのう]{gap}[学校|がっこう]"
}

test "each side of a break is divided or shared on its own" {
  expect annotate("「学校」「先生」", "がっこうせんせい", dictionary_of("学 がく, 校 こう"))
    == "「[学|がっ][校|こう]」「[先生|せんせい]」"
}

test "each side of a break needs a kana, and starts with a small one or ん only if it has to" {
  expect annotate("本。木", "ほんき") == "[本|ほん]。[木|き]"
  expect annotate("本。木", "き") fails :mismatch
}

test "a sound may still change across a mark that's left out" {
  expect annotate("「学」「校」", "がっこう", dictionary_of("学 がく"))
    == "「[学|がっ]」「[校|こう]」"
  expect annotate("手\n紙", "てがみ", dictionary_of("紙 かみ")) == "[手|て]\n[紙|がみ]"
}

test "a listed mark is a sign, and doesn't end a run" {
  expect annotate("山？川", "やまはてなかわ", dictionary_of("? はてな"))
    == "[山？川|やまはてなかわ]"
}

test "spaces and punctuation other than breaks don't end a run if the reading leaves them out" {
  mark = each("、", "・", "．", "…", "（", "‼", " ", "\t")
  expect annotate("今日{mark}学校へ行く。", "きょうがっこうへいく")
    == "[今日{mark}学校|きょうがっこう]へ[行|い]く。"
}

test "a long list is divided as a short one is, even if a listed word is read another way" {
  dictionary = dictionary_of("昨日 きのう")
  (phrase, reading) = ("昨日\n明日\n".repeat(40), "きのうあした".repeat(40))
  annotated = "[昨日|きのう]\n[明日|あした]\n".repeat(40)
  expect annotate(phrase, reading, dictionary) == annotated
  expect annotate("{phrase}昨日\n昨日", "{reading}きのうさくじつ", dictionary)
    == "{annotated}[昨日|きのう]\n[昨日|さくじつ]"
  expect annotate("{phrase}山", "{reading}やま") fails :ambiguous(Stretch {
    text: "{phrase}山",
    reading: "{reading}やま",
  })
}
