// Tells a ケ that stands for ヶ, as in 霞ケ関 and 3ケ月, from one that's the kana, as in 負ケ戦.
//
// Only the reading can tell them apart, and it may have a け that belongs to some other letter. So
// the phrase is first placed with each such ケ as a kanji, and then each is judged by its own
// sounds.
import ./anchoring { Placement }
import ./dictionaries { Dictionary, small_ke_sounds }
import ./division { Cut }
import ./letters { Letter, small_ke, undecided_ke }
import ./outline { Outline }
import ./pairings

// Returns the phrase's letters, with a kanji for each ケ that stands for ヶ.
pub fn decide(
  take written: List<Letter>,
  phrase: Str,
  heard: [Letter],
  dictionary: Dictionary,
) -> List<Letter> {
  proved require letters.lie_in(written, phrase.bytes)
  claim letters.lie_in(result, phrase.bytes)

  undecided = letters.with_ke(written, phrase, undecided_ke)
  if not undecided.any(letter => letter.key == undecided_ke) { return undecided }
  letters.with_ke(written, phrase, small_ke, except: find_kana(undecided, heard, dictionary))
}

// Returns the byte offset of each undecided ケ that's the kana.
fn find_kana(written: [Letter], heard: [Letter], dictionary: Dictionary) -> Set<Size> {
  plan = Outline(written, heard)
  placements = anchoring.place(plan, written, heard, dictionary) else return Set()
  var offsets = Set<Size>()
  for placement in placements {
    run = pairings.letters_of(placement, plan, written)
    offsets.extend(find_kana_in_run(run, heard, placement, dictionary))
  }

  offsets
}

fn find_kana_in_run(
  run: [Letter],
  heard: [Letter],
  placement: Placement,
  dictionary: Dictionary,
) -> List<Size> {
  proved require placement.start < placement.end <= heard.size

  Placement { start, end, .. } = placement
  if division.divide(run, heard, start, end, dictionary) is some(cuts) {
    return find_kana_in_pieces(run, heard, cuts)
  }

  guess_kana(run, heard[start..end])
}

// Judges each ケ by the sounds that it could stand on. If it could be either letter, it's left
// under its run's annotation, since anchoring it on the wrong け would teach a wrong reading.
fn guess_kana(run: [Letter], sounds: [Letter]) -> List<Size> {
  takers = sound_takers(run)
  spare = sounds.size - takers.size
  if spare < 0 { return [] }

  (as_kana, as_small_ke) = (places_of(['け'], sounds), places_of(small_ke_sounds, sounds))
  var offsets = List<Size>()
  for before, letter in takers {
    if letter.key != undecided_ke { continue }

    // At either end of the run, it leaves all the spare sounds to the other letters.
    (first, last) = if before == 0 {
      (0, 0)
    } else if before == takers.size - 1 {
      (before + spare, before + spare)
    } else {
      (before, before + spare)
    }

    if has_any_in(as_kana, first, last) and not has_any_in(as_small_ke, first, last) {
      offsets.push(letter.start)
    }
  }

  offsets
}

// Returns the kanji and signs that each need a kana. An unbroken stretch of signs needs just one,
// since 1000 has fewer kana than digits.
fn sound_takers(run: [Letter]) -> List<Letter> {
  var takers = List<Letter>()
  for at, letter in run {
    is_in_stretch = at > 0 and letter.kind == :sign and run[at - 1].kind == :sign
    if letter.kind is :kanji | :sign and not is_in_stretch { takers.push(letter) }
  }

  takers
}

fn places_of(keys: [Char], sounds: [Letter]) -> List<Size> {
  var places = List<Size>()
  for at, sound in sounds {
    if keys.has(sound.key) { places.push(at) }
  }

  places
}

// The places are in order, which keeps a run with very many ケ from taking quadratic time.
fn has_any_in(places: [Size], first: Int, last: Int) -> Bool {
  places.get(places.partition_point(place => place < first)) is some(next) and next <= last
}

fn find_kana_in_pieces(run: [Letter], heard: [Letter], cuts: [Cut]) -> List<Size> {
  proved require division.gives_each_a_sound(cuts, run) and cuts[cuts.size - 1].heard <= heard.size

  var offsets = List<Size>()
  for at in 1..cuts.size {
    (from, to) = (cuts[at - 1], cuts[at])
    [letter] = run[from.written..to.written] else continue  // In a word, it's ヶ.
    [sound] = heard[from.heard..to.heard] else continue
    if letter.key == undecided_ke and sound.key == 'け' { offsets.push(letter.start) }
  }

  offsets
}
