// Joins real words into phrases whose right answers are known, letter by letter. Unlike the model,
// this knows none of the package's rules, so it can show that a rule is wrong.
import furigana { Dictionary }
import random

// Each letter or indivisible word that needs an annotation is followed by a colon and its reading,
// and so is a ッ whose shape doesn't say whether it's つ or っ.
const words = """
  茅:ち ケ:が 崎:さき
  八:やつ ケ:が 岳:たけ
  池:いけ ｹ:が 谷:や
  霞:かすみ ヶ:が 関:せき
  3:さん ケ:か 月:げつ
  5:ご ケ:こ 入:い り
  8:はっ ケ:こ
  ひばり ケ:が 丘:おか
  一:いっ ヵ:か 所:しょ
  負:ま ケ 戦:いくさ
  受:う ケ 付:つ ケ
  受:う ケ 方:かた
  出:で 掛:か ケ
  於:お ケル
  紙:かみ ケース
  三:み ッ:つ 沢:ざわ
  四:よ ｯ:つ 谷:や
  八:や ッ:つ 橋:はし
  5:いつ ッ:つ 星:ぼし
  江:え 戸:ど ッ:っ 子:こ
  紙:かみ マッチ
  待:ま った
  ○:まる 月:がつ
  △:さんかく ケ:か 所:しょ
  ○:まる ッ:つ 星:ぼし
  朝:あさ 〜:から 晩:ばん
  ☆:ほし の 数:かず
  ❤️:はーと
  昨日:きのう
  今日:きょう は
  20日:はつか
  お 土産:みやげ
  腕:うで 時計:どけい
  警:けい 察:さつ
  県:けん
  学:がっ 校:こう
  人:ひと 々:びと
  物:もの の 怪:け
  好:す き 嫌:きら い
  見:み つける
  だけ
  が
  の
  、
  """

data Piece { text: Text, reading: Text }

fn is_phonetic(piece: Piece) -> Bool { piece.text == piece.reading or piece.text is "ッ" | "ｯ" }

// Only the dictionary can say that one of these is read aloud.
fn is_spoken_mark(piece: Piece) -> Bool { "○△〜☆❤️".contains(piece.text) }

fn pieces_of(word: Str) -> List<Piece> {
  word.words().map(piece => {
    (text, reading) = piece.cut(':')
    Piece { text, reading: reading else text }
  })
}

fn random_phrase(edit rng: random.Rng) -> List<Piece> {
  choices = words.lines()
  var pieces = List<Piece>()
  for _ in 0..=rng.below(6) { pieces += pieces_of(choices[rng.below(choices.size)]) }
  pieces
}

fn joined(pieces: [Piece]) -> Piece {
  Piece {
    text: pieces.map(piece => piece.text).join(""),
    reading: pieces.map(piece => piece.reading).join(""),
  }
}

// Leaves out the letters that a list of kanji wouldn't have.
fn dictionary_from_pieces(pieces: [Piece]) -> Dictionary {
  var dictionary = Dictionary()
  for piece in pieces {
    if is_phonetic(piece) or "ケｹヶヵ々".contains(piece.text) { continue }
    dictionary.add(piece.text, [piece.reading])
  }

  dictionary
}

fn cuts_only_between(pieces: [Piece], dictionary: Dictionary) -> Bool {
  whole = joined(pieces)
  right_cuts = List.filled_by(pieces.size, at => joined(pieces[..at + 1]))
  var so_far = Piece { text: "", reading: "" }
  for segment in furigana.align(whole.text, whole.reading, dictionary, if_ambiguous: :share) {
    so_far.text += segment.text
    so_far.reading += segment.reading
    if not right_cuts.has(so_far) { return false }
  }

  true
}

test "no sound is put over the wrong letter, however little the dictionary has" (seed: u32) {
  var rng = random.new(seed)
  for _ in 0..20 {
    pieces = random_phrase(edit rng)
    dictionary =
      dictionary_from_pieces(pieces.filter(piece => is_spoken_mark(piece) or rng.below(2) == 0))
    expect cuts_only_between(pieces, dictionary)
  }
}

// Skips the words that can't be entries.
fn with_words(take dictionary: Dictionary, entries: [Piece]) -> Dictionary {
  for entry in entries {
    dictionary.add(entry.text, [entry.reading]) catch _ {}
  }

  dictionary
}

test "listing whole words puts no sound over the wrong letter, and their order doesn't matter" (
  seed: u32,
) {
  var rng = random.new(seed)
  for _ in 0..20 {
    pieces = random_phrase(edit rng)
    letters =
      dictionary_from_pieces(pieces.filter(piece => is_spoken_mark(piece) or rng.below(2) == 0))
    entries = words.lines().filter(_ => rng.below(2) == 0).map(word => joined(pieces_of(word)))
    dictionary = with_words(letters, entries)
    expect cuts_only_between(pieces, dictionary)

    Piece { text, reading } = joined(pieces)
    expect furigana.align(text, reading, dictionary, if_ambiguous: :share) == furigana.align(
      text,
      reading,
      with_words(letters, entries.reversed()),
      if_ambiguous: :share,
    )
  }
}

test "each letter gets its own sound if the dictionary has them all" (seed: u32) {
  var rng = random.new(seed)
  for _ in 0..20 {
    pieces = random_phrase(edit rng)
    whole = joined(pieces)
    expected = pieces.map(piece => if is_phonetic(piece) {
      piece.text
    } else {
      "[{piece.text}|{piece.reading}]"
    })

    expect furigana.annotate(whole.text, whole.reading, dictionary_from_pieces(pieces))
      == expected.join("")
  }
}
