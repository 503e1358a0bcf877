// The whole rule for a full-size ケ, which may stand for ヶ, as in 霞ケ関 and 3ケ月, or be the
// kana, as in 負ケ戦. Newspapers print ヶ that way, and half-width text has no other way to.
//
// Only the reading can tell the two apart, and it may have a け that belongs to some other letter.
// So the phrase is first aligned on trial, with each such ケ undecided: a kanji that has all of
// ヶ's readings, and け too. Then each is judged by the sounds that it got.
import ./letters { Letter, is_katakana, lie_in }

// The key of ヶ, and the sounds that it has without being listed.
pub const small_ke: Char = 'ゖ'
pub const small_ke_sounds: List<Char> = ['か', 'が', 'こ']

// The key of a ケ that's the kana.
pub const kana_ke: Char = 'け'

// The key of a ケ during the trial.
pub const undecided_ke: Char = 'ケ'

// Some letters of the phrase, and the sounds that the trial gave them. `is_piece` says that they're
// one piece of a divided run. Otherwise they're a whole stretch that couldn't be divided.
pub data TrialPart { written: [Letter], heard: [Letter], is_piece: Bool }

// Returns the phrase's letters for the trial, or none if it has no ケ to decide.
pub fn mark_undecided(written: [Letter], phrase: Str) -> List<Letter>? {
  proved require lie_in(written, phrase.bytes)
  claim if result is some(undecided) { lie_in(undecided, phrase.bytes) }

  candidates = find_candidates(written, phrase)
  if candidates.is_empty() { return none }
  with_kanji_at(written, candidates, undecided_ke)
}

// Returns the phrase's letters, with a kanji for each ケ that stands for ヶ.
pub fn settle(take written: List<Letter>, phrase: Str, trial: [TrialPart]) -> List<Letter> {
  proved require lie_in(written, phrase.bytes)
  claim lie_in(result, phrase.bytes)

  kana_offsets = Set.of(trial.flat_map(find_kana))
  small = find_candidates(written, phrase).filter(at => not kana_offsets.has(written[at].start))
  with_kanji_at(written, small, small_ke)
}

// Splits a text that has no reading to judge by, such as what a learner knows. Each ケ that could
// stand for ヶ is taken to.
pub fn split_assuming_small(text: Str) -> List<Letter> {
  written = letters.split(text)
  candidates = find_candidates(written, text)
  with_kanji_at(written, candidates, small_ke)
}

// Returns the key to look a letter up by. An undecided ケ has whatever is listed for ヶ, both on
// its own and in a word.
pub fn lookup_key(letter: Letter) -> Char {
  if letter.key == undecided_ke { small_ke } else { letter.key }
}

// Says whether these letters may be read け, whatever is listed. A word has no kana, so that's just
// an undecided ケ on its own.
pub fn may_be_the_kana(written: [Letter]) -> Bool {
  written is [letter] and letter.key == undecided_ke
}

// Returns the index of each ケ that could stand for ヶ, going by its neighbors.
fn find_candidates(written: [Letter], text: Str) -> List<Size> {
  proved require lie_in(written, text.bytes)
  claim every at in result { at < written.size }

  var candidates = List<Size>()
  for at in 1..written.size {
    // The key rules out most letters, and is quicker to look at.
    if written[at].key != kana_ke { continue }
    if text[written[at].start..written[at].end] is not "ケ" | "ｹ" { continue }
    if written[at - 1].kind == :punctuation { continue }

    // It's part of a word in katakana, as in カラオケ and 紙ケース.
    if is_katakana(written[at - 1], text) { continue }
    if written.get(at + 1) is some(next) and is_katakana(next, text) { continue }
    candidates.push(at)
  }

  candidates
}

// Makes each of these letters a kanji with this key, which a 々 after it then repeats.
fn with_kanji_at(take written: List<Letter>, indexes: [Size], key: Char) -> List<Letter> {
  proved require every at in indexes { at < written.size }
  claim letters.have_same_places(result, old written)

  for at in indexes { written[at] = Letter { ..written[at], kind: :kanji, key } }
  letters.with_repeats(written)
}

// Returns the byte offset of each undecided ケ that's the kana.
fn find_kana(part: TrialPart) -> List<Size> {
  if not part.is_piece { return guess_kana(part.written, part.heard) }
  is_the_kana = may_be_the_kana(part.written) and part.heard is [sound] and sound.key == kana_ke
  if is_the_kana { [part.written[0].start] } else { [] }
}

// Judges each ケ by the sounds that it could stand on. If it could be either letter, it's left
// under its run's annotation, since anchoring it on the wrong け would teach a wrong reading.
fn guess_kana(run: [Letter], heard: [Letter]) -> List<Size> {
  takers = sound_takers(run)
  spare = heard.size - takers.size
  if spare < 0 { return [] }

  (as_kana, as_small_ke) = (places_of([kana_ke], heard), places_of(small_ke_sounds, heard))
  var offsets = List<Size>()
  for before, letter in takers {
    if letter.key != undecided_ke { continue }

    // At either end of the run, it leaves all the spare sounds to the other letters.
    (first, last) = if before == 0 {
      (0, 0)
    } else if before == takers.size - 1 {
      (before + spare, before + spare)
    } else {
      (before, before + spare)
    }

    if has_any_in(as_kana, first, last) and not has_any_in(as_small_ke, first, last) {
      offsets.push(letter.start)
    }
  }

  offsets
}

// Returns the kanji and signs that each need a kana. An unbroken stretch of signs needs just one,
// since 1000 has fewer kana than digits.
fn sound_takers(run: [Letter]) -> List<Letter> {
  var takers = List<Letter>()
  for at, letter in run {
    is_in_stretch = at > 0 and letter.kind == :sign and run[at - 1].kind == :sign
    if letter.kind is :kanji | :sign and not is_in_stretch { takers.push(letter) }
  }

  takers
}

fn places_of(keys: [Char], heard: [Letter]) -> List<Size> {
  var places = List<Size>()
  for at, sound in heard {
    if keys.has(sound.key) { places.push(at) }
  }

  places
}

// The places are in order, which keeps a run with very many ケ from taking quadratic time.
fn has_any_in(places: [Size], first: Int, last: Int) -> Bool {
  places.get(places.partition_point(place => place < first)) is some(next) and next <= last
}
