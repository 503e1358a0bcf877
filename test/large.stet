// Runs the package on far more than a phrase, and on text that fits its reading in very many ways.
import furigana { Dictionary }

data WrongAnswer { case: Text }

fn check(case: Str, phrase: Str, reading: Str, dictionary: Dictionary, expected: Str) {
  started = Clock.monotonic()
  annotated = furigana.annotate(phrase, reading, dictionary, if_ambiguous: :share)
  if annotated != expected or furigana.strip(annotated) != phrase { fail WrongAnswer { case } }
  Console.print("{case}: {phrase.char_count()} characters in {Clock.monotonic() - started}")
}

fn main() {
  var dictionary = Dictionary()
  dictionary.add("学", ["がく", "まな"])
  dictionary.add("校", ["こう"])
  dictionary.add("亜", ["あ", "ああ"])

  book = "今日は学校で手紙を書いた。".repeat(20_000)
  annotated = "[今日|きょう]は[学|がっ][校|こう]で[手紙|てがみ]を[書|か]いた。".repeat(20_000)
  check("a book", book, "きょうはがっこうでてがみをかいた。".repeat(20_000), dictionary, annotated)

  check(
    "one long run",
    "学校".repeat(100_000),
    "がっこう".repeat(100_000),
    dictionary,
    "[学|がっ][校|こう]".repeat(100_000),
  )

  run = "亜".repeat(2_000)
  sounds = "あ".repeat(3_000)
  check("countless divisions", run, sounds, dictionary, "[{run}|{sounds}]")

  anchored = "亜あ".repeat(999) + "亜"
  check("countless placements", anchored, sounds, dictionary, "[{anchored}|{sounds}]")

  // Here the rival placements part at the start and stay apart, which once took cubic time.
  dictionary.add("山", ["さん"])
  check(
    "long rival placements",
    "ヶ山ヶが".repeat(1_000),
    "がざんがが".repeat(1_000),
    dictionary,
    "[ヶ|が][山|ざん][ヶ|が]が".repeat(1_000),
  )
}
