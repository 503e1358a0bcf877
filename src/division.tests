import /tests/helpers { dictionary_of }

fn divided(run: Str, reading: Str, entries: Str) -> Text? {
  heard = letters.split(reading)
  cuts = try divide(letters.split(run), heard, 0, heard.size, dictionary_of(entries))
  List
    .filled_by(
      cuts.size - 1,
      at => reading[heard[cuts[at].heard_at].start..heard[cuts[at + 1].heard_at - 1].end],
    )
    .join(" ")
}

test "a run that divides one way is divided" {
  expect divided("漢字", "かんじ", "漢 かん, 字 じ あざ") == "かん じ"
  expect divided("大人気", "だいにんき", "大 だ だい, 人 に にん, 気 き け") == "だい にん き"
}

test "a run that divides several ways isn't divided, even where they agree" {
  entries = "小 こ こう, 牛 うし し, 肉 にく"
  expect divided("小牛", "こうし", entries) is none
  expect divided("小牛肉", "こうしにく", entries) is none
}

test "a run that the known readings don't account for isn't divided" {
  expect divided("今日", "きょう", "今 いま こん, 日 ひ にち") is none
  expect divided("漢字", "かんじ", "漢 かん") is none
  expect divided("漢字", "かんじる", "漢 かん, 字 じ") is none
}

test "々 takes the readings of the kanji before it" {
  expect divided("山々", "やまやま", "山 やま さん") == "やま やま"
  expect divided("々山", "やまやま", "山 やま さん") is none
}

test "two readings that take the same form are one division" {
  expect divided("三本", "さんぼん", "三 さん, 本 ほん ぼん") == "さん ぼん"
}
