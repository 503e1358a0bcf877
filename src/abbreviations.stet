// Tells a ケ that stands for ヶ, as in 霞ケ関 and 3ケ月, from one that's the kana, as in 負ケ戦.
//
// Only the reading can tell them apart, and it may have a け that belongs to some other letter. So
// the phrase is first placed with each such ケ as a kanji, and then each is judged by its own
// sounds.
import ./anchoring { Placement }
import ./dictionaries { Dictionary, small_ke_sounds }
import ./division { Cut }
import ./letters { Letter, small_ke, undecided_ke }
import ./outline { Outline }
import ./pairings

// Returns the phrase's letters, with a kanji for each ケ that stands for ヶ.
pub fn decide(
  take written: List<Letter>,
  phrase: Str,
  heard: [Letter],
  dictionary: Dictionary,
) -> List<Letter> {
  proved require letters.lie_in(written, phrase.bytes)
  claim letters.lie_in(result, phrase.bytes)

  undecided = letters.with_ke(written, phrase, undecided_ke)
  if not undecided.any(letter => letter.key == undecided_ke) { return undecided }
  letters.with_ke(written, phrase, small_ke, except: find_kana(undecided, heard, dictionary))
}

// Returns the byte offset of each undecided ケ that's the kana.
fn find_kana(written: [Letter], heard: [Letter], dictionary: Dictionary) -> Set<Size> {
  plan = Outline(written, heard)
  placements = anchoring.place(plan, written, heard, dictionary) else return Set()
  var offsets = Set<Size>()
  for placement in placements {
    run = pairings.letters_of(placement, plan, written)
    offsets.extend(find_kana_in_run(run, heard, placement, dictionary))
  }

  offsets
}

fn find_kana_in_run(
  run: [Letter],
  heard: [Letter],
  placement: Placement,
  dictionary: Dictionary,
) -> List<Size> {
  proved require placement.start < placement.end <= heard.size

  Placement { start, end, .. } = placement
  if division.divide(run, heard, start, end, dictionary) is some(cuts) {
    return find_kana_in_pieces(run, heard, cuts)
  }

  is_kana_inside = end - start > 2 and must_be_kana(heard[start + 1..end - 1])
  var offsets = List<Size>()
  for at, letter in run {
    if letter.key != undecided_ke { continue }
    is_kana = if at == 0 {
      must_be_kana(heard[start..start + 1])
    } else if at == run.size - 1 {
      must_be_kana(heard[end - 1..end])
    } else {
      is_kana_inside
    }

    if is_kana { offsets.push(letter.start) }
  }

  offsets
}

fn find_kana_in_pieces(run: [Letter], heard: [Letter], cuts: [Cut]) -> List<Size> {
  proved require division.gives_each_a_sound(cuts, run) and cuts[cuts.size - 1].heard <= heard.size

  var offsets = List<Size>()
  for at in 1..cuts.size {
    (from, to) = (cuts[at - 1], cuts[at])
    [letter] = run[from.written..to.written] else continue  // In a word, it's ヶ.
    if letter.key == undecided_ke and must_be_kana(heard[from.heard..to.heard]) {
      offsets.push(letter.start)
    }
  }

  offsets
}

// The ケ is read as one of these sounds. If it could be either letter, it's left under its run's
// annotation, since anchoring it on the wrong け would teach a wrong reading.
fn must_be_kana(sounds: [Letter]) -> Bool {
  sounds.any(sound => sound.key == 'け') and not sounds.any(sound => small_ke_sounds.has(sound.key))
}
