// Runs the package on far more than a phrase, and on text that fits its reading in very many ways.
import furigana { Dictionary }
import tasks

data WrongAnswer { case: Text }
data TooSlow { case: Text }

// No case should need a tenth of this.
const time_limit = tasks.Limits { cpu: :total(10s) }

// Returns none for a mismatch.
fn annotate_in_time(case: Str, phrase: Str, reading: Str, dictionary: Dictionary) -> Text? {
  started = Clock.monotonic()
  annotated = tasks.isolated(
    limits: time_limit,
    () => annotate(phrase, reading, dictionary),
  ) catch tasks.StopReport(_) {
    fail TooSlow { case }
  }

  Console.print("{case}: {phrase.char_count()} characters in {Clock.monotonic() - started}")
  annotated
}

fn annotate(phrase: Str, reading: Str, dictionary: Dictionary) -> Text? {
  furigana.annotate(phrase, reading, dictionary, if_ambiguous: :share) catch :mismatch {
    return none
  }
}

fn check(case: Str, phrase: Str, reading: Str, dictionary: Dictionary, expected: Str) {
  annotated = annotate_in_time(case, phrase, reading, dictionary) else fail WrongAnswer { case }
  if annotated != expected or furigana.strip(annotated) != phrase { fail WrongAnswer { case } }
}

fn check_mismatch(case: Str, phrase: Str, reading: Str, dictionary: Dictionary) {
  if annotate_in_time(case, phrase, reading, dictionary) is not none { fail WrongAnswer { case } }
}

// Each chapter of a book is one of these sentences, over and over.
const chapters: List<(Text, Text)> = [
  ("山の上の雲を見た。", "やまのうえのくもをみた。"),
  ("物の怪が好き嫌いを言う。", "もののけがすききらいをいう。"),
  ("八ケ岳に3ケ月だけ住む。", "やつがたけにさんかげつだけすむ。"),
]

// Any chapter may be left out of either text, or be in it twice.
fn check_slips_in_a_book(dictionary: Dictionary) {
  texts = chapters.map(chapter => chapter.0.repeat(10_000))
  readings = chapters.map(chapter => chapter.1.repeat(10_000))
  for at in 0..chapters.size {
    for copies in [0, 2] {
      slip = "{copies} copies of chapter {at + 1}"
      check_mismatch(
        "{slip} written",
        with_copies(texts, at, copies),
        readings.join(""),
        dictionary,
      )
      check_mismatch("{slip} read", texts.join(""), with_copies(readings, at, copies), dictionary)
    }
  }
}

fn with_copies(parts: [Text], at: Size, copies: Size) -> Text {
  parts[..at].join("") + parts[at].repeat(copies) + parts[at + 1..].join("")
}

// However 2,000 kanji are split into runs, their divisions and placements mustn't multiply the
// time.
fn check_runs_of_every_size(sounds: Str, dictionary: Dictionary) {
  for size in [4, 20, 100, 400, 1_000] {
    phrase = List.filled(2_000 / size, "亜".repeat(size)).join("あ")
    check("runs of {size}", phrase, sounds, dictionary, "[{phrase}|{sounds}]")
  }
}

fn check_tsu_and_spoken_marks() {
  var dictionary = Dictionary()
  dictionary.add("○", ["まる"])
  dictionary.add("月", ["がつ"])
  check(
    "a book with ッ and ○",
    "○月に四ッ谷の江戸ッ子™を見た。".repeat(20_000),
    "まるがつによつやのえどっこをみた。".repeat(20_000),
    dictionary,
    "[○|まる][月|がつ]に[四|よ]ッ[谷|や]の[江戸|えど]ッ[子|こ]™を[見|み]た。".repeat(20_000),
  )

  phrase = "亜ッ".repeat(999) + "亜"
  sounds = "つつっ".repeat(1_500)
  check("countless places for ッ", phrase, sounds, dictionary, "[{phrase}|{sounds}]")
}

fn check_spaces(dictionary: Dictionary) {
  check(
    "a book with spaces",
    "私は学校へ行きます。".repeat(26_000),
    "わたしは がっ こうへ\u{3000}いきます。 ".repeat(26_000),
    dictionary,
    "[私|わたし]は[学|がっ][校|こう]へ[行|い]きます。".repeat(26_000),
  )

  check(
    "an indented book with spaces",
    "\u{3000}私は学校へ行きます。\n".repeat(22_000),
    "わたしは がっこうへ いきます".repeat(22_000),
    dictionary,
    "\u{3000}[私|わたし]は[学|がっ][校|こう]へ[行|い]きます。\n".repeat(22_000),
  )

  gap = " ".repeat(1_000_000)
  check(
    "countless spaces",
    "学校",
    "{gap}が{gap}っ{gap}こう{gap}",
    dictionary,
    "[学|がっ][校|こう]",
  )
}

fn check_breaks_left_out(dictionary: Dictionary) {
  check(
    "a book with no punctuation in its reading",
    "学校で見た雲。学校は「休校」".repeat(20_000),
    "がっこうでみたくもがっこうはきゅうこう".repeat(20_000),
    with_entry(dictionary, "休", "きゅう"),
    "[学|がっ][校|こう]で[見|み]た[雲|くも]。[学|がっ][校|こう]は「[休|きゅう][校|こう]」".repeat(
      20_000
    ),
  )

  (list, reading) = ("学校\n先生\n".repeat(40_000), "がっこうせんせい".repeat(40_000))
  annotated = "[学|がっ][校|こう]\n[先生|せんせい]\n".repeat(40_000)
  check(
    "a list of known words",
    list,
    reading,
    with_entry(dictionary, "先生", "せんせい"),
    annotated,
  )
  check("a list of which half is known", list, reading, dictionary, annotated)
  check("a list of unknown words", list, reading, Dictionary(), "[{list.trim()}|{reading}]\n")
}

fn with_entry(take dictionary: Dictionary, entry: Str, reading: Text) -> Dictionary {
  dictionary.add(entry, [reading])
  dictionary
}

// Every word starts like one of the book's, and they come in 10 sizes. Half of them have kana.
fn vocabulary() -> Dictionary {
  stems = [("日本", "にほん"), ("本語", "ほんご"), ("学校", "がっこう"), ("昨日", "さくじつ")]
  var dictionary = Dictionary()
  for number in 0..200_000 / stems.size {
    (kanji, sounds) = numeral(number.zero_pad(number % 10 + 1))
    kana = if number % 2 == 0 { "する" } else { "" }
    for (stem, reading) in stems {
      dictionary.add("{stem}{kanji}{kana}", ["{reading}{sounds}{kana}"])
    }
  }

  dictionary
}

// Returns these digits in kanji, and their reading.
fn numeral(digits: Str) -> (Text, Text) {
  kanji = "〇一二三四五六七八九".char_list()
  sounds = "れい いち に さん よん ご ろく なな はち きゅう".words().list()
  values = digits.bytes.map(digit => digit - '0')
  (Text.from_chars(values.map(value => kanji[value])), values.map(value => sounds[value]).join(""))
}

fn check_vocabulary() {
  started = Clock.monotonic()
  var dictionary = tasks.isolated(
    limits: time_limit,
    () => vocabulary(),
  ) catch tasks.StopReport(_) {
    fail TooSlow { case: "loading words" }
  }

  Console.print("loading 200,000 words took {Clock.monotonic() - started}")
  dictionary.add("昨日", ["きのう"])
  dictionary.add("日本", ["にほん"])
  dictionary.add("日本語", ["にほんご"])
  dictionary.add("語", ["ご"])
  dictionary.add("学校", ["がっこう"])
  dictionary.add("霞ヶ関", ["かすみがせき"])

  school = "[日本|にほん][語|ご][学校|がっこう]"
  check(
    "a book with words",
    "昨日日本語学校で霞ケ関を見た。".repeat(17_000),
    "きのうにほんごがっこうでかすみがせきをみた。".repeat(17_000),
    dictionary,
    "[昨日|きのう]{school}で[霞ケ関|かすみがせき]を[見|み]た。".repeat(17_000),
  )

  check(
    "one long run of words",
    "日本語学校".repeat(50_000),
    "にほんごがっこう".repeat(50_000),
    dictionary,
    school.repeat(50_000),
  )
}

// Asking whether smaller entries account for each word mustn't multiply the time.
fn check_words_within_words() {
  var dictionary = Dictionary()
  for size in 1..=100 { dictionary.add("亜".repeat(size), ["あ".repeat(size)]) }
  check(
    "words within words",
    "亜".repeat(2_000),
    "あ".repeat(2_000),
    dictionary,
    "[亜|あ]".repeat(2_000),
  )
}

fn main() {
  var dictionary = Dictionary()
  dictionary.add("学", ["がく", "まな"])
  dictionary.add("校", ["こう"])
  dictionary.add("亜", ["あ", "ああ"])

  book = "今日は学校で手紙を書いた。".repeat(20_000)
  annotated = "[今日|きょう]は[学|がっ][校|こう]で[手紙|てがみ]を[書|か]いた。".repeat(20_000)
  read_aloud = "きょうはがっこうでてがみをかいた。".repeat(20_000)
  check("a book", book, read_aloud, dictionary, annotated)
  check_mismatch("a book that's read twice", book, read_aloud.repeat(2), dictionary)
  check_slips_in_a_book(dictionary)
  check_tsu_and_spoken_marks()
  check_spaces(dictionary)
  check_breaks_left_out(dictionary)
  check_vocabulary()
  check_words_within_words()

  check(
    "one long run",
    "学校".repeat(100_000),
    "がっこう".repeat(100_000),
    dictionary,
    "[学|がっ][校|こう]".repeat(100_000),
  )

  counted = "山ケ".repeat(100_000)
  counted_aloud = "やまが".repeat(100_000)
  check("one long run with ケ", counted, counted_aloud, dictionary, "[{counted}|{counted_aloud}]")

  run = "亜".repeat(2_000)
  sounds = "あ".repeat(3_000)
  check("countless divisions", run, sounds, dictionary, "[{run}|{sounds}]")

  anchored = "亜あ".repeat(999) + "亜"
  check("countless placements", anchored, sounds, dictionary, "[{anchored}|{sounds}]")

  check("a long run with countless starts", "亜あ{run}", sounds, dictionary, "[亜あ{run}|{sounds}]")
  check_runs_of_every_size(sounds, dictionary)

  // Here the rival placements part at the start and stay apart, which once took cubic time.
  dictionary.add("山", ["さん"])
  check(
    "long rival placements",
    "ヶ山ヶが".repeat(1_000),
    "がざんがが".repeat(1_000),
    dictionary,
    "[ヶ|が][山|ざん][ヶ|が]が".repeat(1_000),
  )
}
