import random
import ./letters

// Returns each run's reading. One that several runs have to share ends with a question mark.
fn parts(phrase: Str, reading: Str, dictionary: Dictionary = Dictionary()) -> Text? {
  heard = letters.split(reading)
  written = letters.split(phrase)
  placements = try place(Outline(written, heard), written, heard, dictionary)
  placements
    .map(placement => {
      text = reading[heard[placement.start].start..heard[placement.end - 1].end]
      if placement.first_run == placement.last_run { "{text}" } else { "{text}?" }
    })
    .join(" ")
}

test "each run gets what's between its anchors" {
  expect parts("", "") == ""
  expect parts("すし", "スシ") == ""
  expect parts("お弁当", "おべんとう") == "べんとう"
  expect parts("食べ物", "たべもの") == "た もの"
  expect parts("可愛い", "かわいい") == "かわい"
  expect parts("言い訳", "いいわけ") == "い わけ"
}

test "a reading that lacks an anchor, or has too much or too little, doesn't fit" {
  expect parts("食べる", "のむ") is none
  expect parts("食べる", "べる") is none
  expect parts("食べる", "たべるよ") is none
  expect parts("お茶", "ちゃ") is none
  expect parts("すし", "すしや") is none
  expect parts("山", "") is none
  expect parts("", "やま") is none
}

test "a run's reading doesn't reach across punctuation" {
  expect parts("山、川", "や、ま、かわ") is none
}

test "only the runs that are in doubt share a reading" {
  expect parts("物の怪", "もののけ") == "もののけ?"
  expect parts("森で物の怪を見た", "もりでもののけをみた") == "もり もののけ? み"
}

test "a reading starts with a small kana or ん only if it has to" {
  expect parts("話し写真", "はなししゃしん") == "はな しゃしん"
  expect parts("あたし家", "あたしんち") == "んち"
}

test "a run avoids starting with any kana that finishes the sound before it" {
  first = each("ぁぃぅぇぉゃゅょゎっんー".char_list())
  expect parts("物の怪", "ものの{first}") == "も の{first}"
}

test "a known reading on either side settles where an anchor stands" {
  var dictionary = Dictionary()
  (kanji, reading) = each(("物", "もの"), ("怪", "け"))
  dictionary.add(kanji, [reading])
  expect parts("物の怪", "もののけ", dictionary) == "もの け"
}

test "known readings that support two places for an anchor leave it in doubt" {
  var dictionary = Dictionary()
  dictionary.add("物", ["も", "もの"])
  expect parts("物の怪", "もののけ", dictionary) == "もののけ?"
}

test "an anchor stands where known readings account for the most runs" {
  var dictionary = Dictionary()
  dictionary.add("物", ["も", "もの"])
  dictionary.add("怪", ["け"])
  expect parts("物の怪", "もののけ", dictionary) == "もの け"
}

fn some_of(choices: Str, most: Size, edit rng: random.Rng) -> Text {
  chars = choices.char_list()
  Text.from_chars(List.filled_by(1 + rng.below(most), _ => chars[rng.below(chars.size)]))
}

// Only a long list takes the shortcut, so the model's phrases never do.
test "the shortcut finds what the full search does, if it finds anything" (seed: u32) {
  var rng = random.new(seed), taken = 0
  for _ in 0..500 {
    var dictionary = Dictionary()
    for _ in 0..rng.below(5) {
      dictionary.add(some_of("一二三", 2, edit rng), [some_of("かかくん", 2, edit rng)])
    }

    written = letters.split(some_of("一一二二三。。。。、か3", 14, edit rng))
    heard =
      letters.split(some_of("かかかかかかくくくがっんんん", 10, edit rng).replace("がが", "3"))
    outline = Outline(written, heard)
    if not matching.stand_at(outline.opening, heard, 0) { continue }
    widest = widest_limits(outline.runs, heard) else continue
    narrow = shortcut.ideal_limits(widest, outline, written, heard, dictionary) else continue
    ideal = search(narrow, outline, written, heard, dictionary) else continue
    expect search(widest, outline, written, heard, dictionary) == ideal
    taken += 1
  }

  expect taken > 0
}
