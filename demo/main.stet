// A program that uses the package. It prints a few phrases for a learner who knows three kanji.
import furigana { Dictionary, KnownKanji }

fn main() {
  var dictionary = Dictionary()
  dictionary.add("学", ["ガク", "まな"])
  dictionary.add("校", ["コウ"])
  dictionary.add("手", ["シュ", "て"])
  dictionary.add("紙", ["シ", "かみ"])
  dictionary.add("今", ["コン", "いま"])
  dictionary.add("日", ["ニチ", "ひ"])
  known = KnownKanji("学手日")

  phrases = [
    ("食べ物", "たべもの"),
    ("今日は学校で手紙を書いた。", "きょうはがっこうでてがみをかいた。"),
    ("物の怪", "もののけ"),
    ("食べる", "のむ"),
  ]

  for (phrase, reading) in phrases {
    annotated = furigana.annotate(phrase, reading, dictionary, known) catch error {
      Console.print("{phrase}: {error}")
      continue
    }

    Console.print(annotated)
  }
}
