// Compares the package with a model that lists every way of reading a phrase. The model shares no
// code with it. Their world is small, so that anchors and readings often collide.
import furigana { Dictionary, KnownKanji, Stretch }
import random

const kanji = "一二三".char_list()
const kana = "かがくっん".char_list()
const comma: Char = '、'

// The phrase, the reading and the known kanji are made of the characters above.
data Case {
  phrase: List<Char>,
  reading: List<Char>,
  entries: List<(Char, List<Char>)>,
  known: List<Char>,
}

// The phrase from `from` up to `to` is read as the reading from `start` up to `end`.
data Part { from: Int, to: Int, start: Int, end: Int }

// Whether an entry for a kanji can be heard as the reading from `start` up to `end`.
fn Case.sounds_like(self, character: Char, start: Int, end: Int) -> Bool {
  @entries.any(((owner, sounds)) => {
    var forms: List<List<Char>> = [sounds]
    if sounds[0] == 'か' and start > 0 and @reading[start - 1] != comma {
      forms.push(['が'] + sounds[1..])
    }

    if sounds.size > 1 and sounds.last() == 'く' and @reading.get(end) is some('か' | 'く') {
      forms = forms + forms.map(form => form[..form.size - 1] + ['っ'])
    }

    owner == character and forms.any(form => form[..] == @reading[start..end])
  })
}

// Every way of giving each kanji of a run one of its known readings.
fn Case.divisions(self, run: Part) -> List<List<Part>> {
  if run.from == run.to {
    return if run.start == run.end { [[]] } else { [] }
  }

  if @phrase[run.from] == comma { return @divisions(Part { ..run, from: run.from + 1 }) }
  var ways = List<List<Part>>()
  for cut in run.start + 1..=run.end {
    if not @sounds_like(@phrase[run.from], run.start, cut) { continue }
    for rest in @divisions(Part { ..run, from: run.from + 1, start: cut }) {
      ways.push([Part { ..run, to: run.from + 1, end: cut }] + rest)
    }
  }

  ways
}

fn Case.is_left_out(self, character: Char) -> Bool {
  character == comma and not @reading.has(comma)
}

// Every way of reading the rest of the phrase as the rest of the reading, with a part for each run.
fn Case.placements(self, from: Int, start: Int) -> List<List<Part>> {
  character = @phrase.get(from) else return if start == @reading.size { [[]] } else { [] }
  if @is_left_out(character) { return @placements(from + 1, start) }
  if not kanji.has(character) {
    return if @reading.get(start) == character { @placements(from + 1, start + 1) } else { [] }
  }

  var to = from + 1
  for at in from..@phrase.size {
    if kanji.has(@phrase[at]) { to = at + 1 } else if not @is_left_out(@phrase[at]) { break }
  }

  var ways = List<List<Part>>()
  for end in start + 1..=@reading.size {
    if @reading[end - 1] == comma { break }
    for rest in @placements(to, end) { ways.push([Part { from, to, start, end }] + rest) }
  }

  ways
}

fn Case.doubts(self, runs: [Part]) -> (Int, Int) {
  unknown = runs.filter(run => @divisions(run).is_empty())
  (unknown.count(run => @reading[run.start] is 'っ' | 'ん'), unknown.size)
}

data Verdict { annotated: Text, first_ambiguous: Stretch? }

fn Case.verdict(self) -> Verdict? {
  ways = @placements(0, 0)
  fewest = try ways.map(runs => @doubts(runs)).min()
  best = ways.filter(runs => @doubts(runs) == fewest)
  var verdict = Verdict { annotated: "", first_ambiguous: none }, written = 0, first = 0
  for at, run in best[0] {
    if best.any(runs => runs[at].end != run.end) { continue }
    whole = Part { ..best[0][first], to: run.to, end: run.end }
    if first < at and verdict.first_ambiguous is none { verdict.first_ambiguous = @stretch(whole) }
    divisions = @divisions(whole)
    parts: List<Part> = if first == at and divisions.size == 1 { divisions[0] } else { [whole] }
    for part in parts {
      if @phrase[part.from..part.to].all(each => @known.has(each) or not kanji.has(each)) {
        continue
      }

      stretch = @stretch(part)
      verdict.annotated += Text.from_chars(@phrase[written..part.from])
      verdict.annotated += "[{stretch.text}|{stretch.reading}]"
      written = part.to
    }

    first = at + 1
  }

  verdict.annotated += Text.from_chars(@phrase[written..])
  verdict
}

fn Case.stretch(self, part: Part) -> Stretch {
  Stretch {
    text: Text.from_chars(@phrase[part.from..part.to]),
    reading: Text.from_chars(@reading[part.start..part.end]),
  }
}

fn pick(edit rng: random.Rng, choices: [Char]) -> Char { choices[rng.below(choices.size)] }

fn some_kana(edit rng: random.Rng) -> List<Char> {
  common = kana[..1 + rng.below(kana.size)]
  List.filled_by(1 + rng.below(2), _ => pick(edit rng, common))
}

// Most readings are made by reading the phrase aloud, with now and then a slip.
fn random_case(edit rng: random.Rng) -> Case {
  entries = List.filled_by(rng.below(8), _ => (pick(edit rng, kanji), some_kana(edit rng)))
  alphabet = kanji + kanji + ['か', 'か', 'く', comma]
  phrase = List.filled_by(rng.below(9), _ => pick(edit rng, alphabet))
  repeats_commas = rng.below(2) == 0
  var reading = List<Char>()
  for character in phrase {
    if rng.choice(entries.filter(entry => entry.0 == character)) is some((_, sounds)) {
      reading.extend(sounds)
    } else if kanji.has(character) {
      reading.extend(some_kana(edit rng))
    } else if character != comma or repeats_commas {
      reading.push(character)
    }
  }

  if not reading.is_empty() and rng.below(2) == 0 {
    at = rng.below(reading.size)
    reading[at] = match reading[at] {
      'か' => 'が'
      'く' => 'っ'
      else => 'か'
    }
  }

  if phrase.has(comma) and rng.below(8) == 0 { reading.insert(rng.below(reading.size + 1), comma) }

  Case { phrase, reading, entries, known: kanji.filter(_ => rng.below(4) == 0) }
}

test "the package agrees with the model" (seed: u32) {
  var rng = random.new(seed)
  for _ in 0..50 {
    case = random_case(edit rng)
    phrase = Text.from_chars(case.phrase)
    reading = Text.from_chars(case.reading)
    known = KnownKanji(Text.from_chars(case.known))
    var dictionary = Dictionary()
    for (owner, sounds) in case.entries { dictionary.add("{owner}", [Text.from_chars(sounds)]) }

    verdict = case.verdict() else {
      expect furigana.annotate(phrase, reading, dictionary, known) fails :mismatch
      continue
    }

    expect furigana.annotate(phrase, reading, dictionary, known, :share) == verdict.annotated
    if verdict.first_ambiguous is some(stretch) {
      expect furigana.annotate(phrase, reading, dictionary, known) fails :ambiguous(stretch)
    } else {
      expect furigana.annotate(phrase, reading, dictionary, known) == verdict.annotated
    }
  }
}
