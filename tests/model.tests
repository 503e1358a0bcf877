// Compares the package with a model that lists every way of reading a phrase. The model shares no
// code with it. Their world is small, so that anchors and readings often collide.
import furigana { Dictionary, KnownKanji, Stretch }
import random

const kanji = "一二三々ヶヵ".char_list()
const signs = "3%".char_list()

// Only these marks are ever given an entry.
const listable_marks = "○〜？".char_list()
const punctuation = "、・ 。」\n".char_list() + listable_marks
const run_enders = "。？」\n".char_list()

// No ケ means itself, except while it's undecided.
fn is_kanji(meaning: Char) -> Bool { kanji.has(meaning) or meaning == 'ケ' }

fn is_kana(character: Char) -> Bool {
  not (kanji.has(character) or signs.has(character) or punctuation.has(character))
}

data Entry { text: List<Char>, sounds: List<Char> }

// A case is made of the characters above, hiragana, ケ and ッ.
data Case {
  phrase: List<Char>,
  reading: List<Char>,
  listed: List<Entry>,
  known: List<Char>,
  // Where a ケ that could stand for ヶ is the kana. It's none until that's been decided.
  kana_at: List<Int>? = none,
}

// The phrase from `from` up to `to` is read as the reading from `start` up to `end`.
data Part { from: Int, to: Int, start: Int, end: Int }

// A mark is a sign if it has an entry, unless the reading repeats it.
fn Case.is_sign(self, at: Int) -> Bool {
  written = @phrase[at]
  if not punctuation.has(written) { return signs.has(written) }
  not (@readings([written]).is_empty() or @reading.has(written))
}

fn Case.is_punctuation(self, at: Int) -> Bool { punctuation.has(@phrase[at]) and not @is_sign(at) }

// The character that the phrase's one at `at` is a way of writing.
fn Case.meaning(self, at: Int) -> Char {
  match @phrase[at] {
    '々' if at > 0 => {
      before = @meaning(at - 1)
      if is_kanji(before) { before } else { '々' }
    }
    'ケ' => {
      follows_word = at > 0 and not @is_punctuation(at - 1)
      is_in_katakana = [at - 1, at + 1].any(beside => @phrase.get(beside) is some('ケ' | 'ッ'))
      if is_in_katakana or not follows_word { return 'け' }
      kana_at = @kana_at else return 'ケ'
      if kana_at.has(at) { 'け' } else { 'ヶ' }
    }
    'ッ' => 'っ'
    else => @phrase[at]
  }
}

// What the reading may have for the character at `at`, if that needs no reading of its own.
fn Case.matches(self, at: Int) -> List<Char> {
  if @phrase[at] == 'ッ' and at > 0 and (is_kanji(@meaning(at - 1)) or @is_sign(at - 1)) {
    return ['っ', 'つ']
  }

  [@meaning(at)]
}

fn Case.readings(self, text: [Char]) -> List<List<Char>> {
  if text == ['ケ'] { return @readings(['ヶ']) + [['け']] }
  spelled: List<Char> = text.map(character => if character == 'ケ' { 'ヶ' } else { character })
  listed = @listed.filter(entry => entry.text == spelled).map(entry => entry.sounds)
  built_in: List<List<Char>> = if text is ['ヶ' | 'ヵ'] { [['か'], ['が'], ['こ']] } else { [] }
  listed + built_in
}

// Each word is a first sound, and one that it can turn into.
const voicings = "かが くぐ こご しじ ちぢ ちじ つづ つず はば はぱ"
const linkings = "あな おの"

fn with_first_changed(sounds: [Char], changes: Str) -> List<List<Char>> {
  changes.words()
    .map(word => word.char_list())
    .filter(change => change[0] == sounds[0])
    .map(change => [change[1]] + sounds[1..])
}

// The forms that a known reading can take between two characters of the reading.
fn forms(sounds: [Char], before: Char?, after: Char?, is_word: Bool = false) -> List<List<Char>> {
  var all: List<List<Char>> = [sounds]
  if before is some(character) and not punctuation.has(character) {
    all += with_first_changed(sounds, voicings)
  }

  if before == 'ん' { all += with_first_changed(sounds, linkings) }
  if after is not some('か' | 'き' | 'く' | 'け' | 'こ' | 'し' | 'ち' | 'つ' | 'ぱ') { return all }
  if Text.from_chars(sounds).ends_with("じゅう") and (is_word or sounds.size == 3) {
    return all + [1, 2].flat_map(lost => all.map(form => form[..form.size - lost] + ['っ']))
  }

  if sounds.size == 1 or sounds.last() is not some('つ' | 'ち' | 'く' | 'き' | 'り') { return all }
  all + all.map(form => form[..form.size - 1] + ['っ'])
}

fn Case.meanings(self, part: Part) -> List<Char> {
  List.filled_by(part.to - part.from, at => @meaning(part.from + at))
}

// Whether this part is a listed kanji or word, with a form of one of its readings.
fn Case.is_listed(self, part: Part) -> Bool {
  (before, after) = (@reading.get(part.start - 1), @reading.get(part.end))
  @readings(@meanings(part))
    .flat_map(sounds => forms(sounds, before, after, is_word: part.to - part.from > 1))
    .any(form => form[..] == @reading[part.start..part.end])
}

// Every way of dividing a run into pieces that have at most `largest` characters.
fn Case.divisions(self, run: Part, largest: Int = Int.max_value()) -> List<List<Part>> {
  if run.from == run.to {
    return if run.start == run.end { [[]] } else { [] }
  }

  if @is_left_out(run.from) {
    return @divisions(Part { ..run, from: run.from + 1 }, largest)
  }

  var ways = List<List<Part>>()
  for size in 1..=min(largest, run.to - run.from) {
    if @readings(@meanings(Part { ..run, to: run.from + size })).is_empty() { continue }
    for cut in run.start + 1..=run.end {
      piece = Part { ..run, to: run.from + size, end: cut }
      if not (@is_listed(piece) and @divisions(piece, size - 1).is_empty()) { continue }
      for rest in @divisions(Part { ..run, from: piece.to, start: cut }, largest) {
        ways.push([piece] + rest)
      }
    }
  }

  ways
}

fn Case.is_left_out(self, at: Int) -> Bool { @is_punctuation(at) and not @reading.has(@phrase[at]) }

fn Case.needs_reading(self, at: Int) -> Bool {
  is_kanji(@meaning(at)) or (@is_sign(at) and not @reading.has(@phrase[at]))
}

// Every way of reading the rest of the phrase as the rest of the reading, with a part for each run.
fn Case.placements(self, from: Int, start: Int) -> List<List<Part>> {
  if from == @phrase.size {
    return if start == @reading.size { [[]] } else { [] }
  }

  if @is_left_out(from) { return @placements(from + 1, start) }
  if not @needs_reading(from) {
    is_heard = @matches(from).any(sound => @reading.get(start) == sound)
    return if is_heard { @placements(from + 1, start + 1) } else { [] }
  }

  var to = from + 1
  for at in from..@phrase.size {
    if @needs_reading(at) {
      to = at + 1
    } else if not @is_left_out(at) or run_enders.has(@phrase[at]) {
      break
    }
  }

  var ways = List<List<Part>>()
  for end in start + 1..=@reading.size {
    if not is_kana(@reading[end - 1]) { break }
    for rest in @placements(to, end) { ways.push([Part { from, to, start, end }] + rest) }
  }

  ways
}

fn Case.doubts(self, runs: [Part]) -> (Int, Int) {
  unknown = runs.filter(run => @divisions(run).is_empty())
  (unknown.count(run => @reading[run.start] is 'っ' | 'ん' | 'ゅ'), unknown.size)
}

fn Case.has_new_kanji(self, part: Part) -> Bool {
  any at in part.from..part.to { @needs_reading(at) and not @known.has(@meaning(at)) }
}

// The parts that the best ways of reading the phrase agree on, and whether each is a single run.
fn Case.agreed_parts(self) -> List<(Part, Bool)>? {
  ways = @placements(0, 0)
  fewest = try ways.map(runs => @doubts(runs)).min()
  best = ways.filter(runs => @doubts(runs) == fewest)
  var agreed = List<(Part, Bool)>(), first = 0
  for at, run in best[0] {
    if best.any(runs => runs[at].end != run.end) { continue }
    agreed.push((Part { ..best[0][first], to: run.to, end: run.end }, first == at))
    first = at + 1
  }

  agreed
}

fn Case.is_ke_the_kana(self, at: Int, whole: Part) -> Bool {
  if @divisions(whole) is [only] {
    return only.any(
      part => part.from == at and part.to == at + 1 and @reading[part.start..part.end] == ['け']
    )
  }

  sounds = @sounds_of_ke(at, whole).filter(sound => sound is 'か' | 'が' | 'こ' | 'け')
  Set.of(sounds).keys() == ['け']
}

// The sounds that the ケ at `at` could stand on, within its part.
fn Case.sounds_of_ke(self, at: Int, whole: Part) -> List<Char> {
  var sounds = List<Char>()
  for place in whole.start..whole.end {
    if at == whole.from and place != whole.start { continue }
    if at > whole.from and at == whole.to - 1 and place != whole.end - 1 { continue }
    before = Part { ..whole, to: at, end: place }
    after = Part { ..whole, from: at + 1, start: place + 1 }
    if @has_room(before) and @has_room(after) { sounds.push(@reading[place]) }
  }

  sounds
}

// Whether there's a kana for each kanji, and for each unbroken stretch of signs.
fn Case.has_room(self, part: Part) -> Bool {
  var spare = part.end - part.start
  for at in part.from..part.to {
    is_in_stretch = at > part.from and @is_sign(at - 1) and @is_sign(at)
    if @needs_reading(at) and not is_in_stretch { spare -= 1 }
  }

  spare >= 0
}

fn Case.decide_each_ke(edit self) {
  var kana_at = List<Int>()
  for (whole, _) in @agreed_parts() else [] {
    for at in whole.from..whole.to {
      if @meaning(at) == 'ケ' and @is_ke_the_kana(at, whole) { kana_at.push(at) }
    }
  }

  @kana_at = kana_at
}

data Verdict { annotated: Text, first_ambiguous: Stretch? }

fn Case.verdict(self) -> Verdict? {
  var verdict = Verdict { annotated: "", first_ambiguous: none }, written = 0
  for (whole, is_one_run) in try @agreed_parts() {
    if not is_one_run and verdict.first_ambiguous is none {
      verdict.first_ambiguous = @stretch(whole)
    }

    divisions = @divisions(whole)
    parts: List<Part> = if is_one_run and divisions.size == 1 { divisions[0] } else { [whole] }
    for part in parts {
      if not @has_new_kanji(part) { continue }
      stretch = @stretch(part)
      verdict.annotated += Text.from_chars(@phrase[written..part.from])
      verdict.annotated += "[{stretch.text}|{stretch.reading}]"
      written = part.to
    }
  }

  verdict.annotated += Text.from_chars(@phrase[written..])
  verdict
}

fn Case.stretch(self, part: Part) -> Stretch {
  Stretch {
    text: Text.from_chars(@phrase[part.from..part.to]),
    reading: Text.from_chars(@reading[part.start..part.end]),
  }
}

fn pick(edit rng: random.Rng, choices: [Char]) -> Char { choices[rng.below(choices.size)] }

// A case takes all of its sounds from one line, so that they change each other and get confused.
const vocabularies: List<Text> = [
  "か かか かく く くか が かっ っ ん んか",
  "は はつ つ ぱ ば はは つは",
  "ち ちち し じ しち ぢ ちし",
  "ん あん あ お おん の な んな",
  "じゅう じ じゅ う か うか っか ゅう",
  "こ き こき り きり か が け",
  "け の けの のけ か",
  "つ っ つつ かつ かっ か つか っか",
]

// And it takes its kanji, signs and punctuation from one of these.
const alphabets: List<Text> = [
  "一一二二三三、", "一一二々々、", "一一ヶヵケケ々3", "一二33%、・", "一一二ッッッ3、々ケ",
  "一一○○〜、%ッケ々", "一一二二 、ッケ", "一一一二二二三。。\n", "一一二二3ケ。」？、",
  "一一二ケッ々  \n\n",
]

fn some_word(edit rng: random.Rng, words: [List<Char>]) -> List<Char> {
  words[rng.below(1 + rng.below(words.size))]
}

fn random_case(edit rng: random.Rng) -> Case {
  words = vocabularies[rng.below(vocabularies.size)].words().map(word => word.char_list())
  alphabet = alphabets[rng.below(alphabets.size)].char_list()
  spoken = alphabet.filter(character => (kanji + signs + listable_marks).has(character))
  with_kana = alphabet + words[0] + some_word(edit rng, words)
  var case = Case {
    phrase: List.filled_by(rng.below(9), _ => pick(edit rng, with_kana)),
    reading: [],
    listed: List.filled_by(rng.below(8), _ => Entry {
      text: [pick(edit rng, spoken)],
      sounds: some_word(edit rng, words),
    }),
    known: spoken.filter(_ => rng.below(4) == 0),
  }

  case.reading = case.read_aloud(edit rng, words)
  case
}

// Sounds are changed whether or not their neighbors allow it, and now and then there's a slip.
fn Case.read_aloud(self, edit rng: random.Rng, words: [List<Char>]) -> List<Char> {
  repeated = (signs + punctuation).filter(_ => rng.below(2) == 0)
  var reading = List<Char>()
  for at, written in @phrase {
    character: Char = if written == 'ケ' and rng.below(4) == 0 { 'け' } else { @meaning(at) }
    if written == 'ッ' {
      reading.push(pick(edit rng, if rng.below(8) == 0 { ['つ'] } else { @matches(at) }))
    } else if (is_kana(character) and not is_kanji(character)) or repeated.has(character) {
      reading.push(character)
    } else if not @is_punctuation(at) {
      listed = @readings([character])
      all = forms(some_word(edit rng, if listed.is_empty() { words } else { listed }), 'ん', 'か')
      reading += some_word(edit rng, all)
    }
  }

  if rng.below(8) == 0 {
    reading.insert(rng.below(reading.size + 1), pick(edit rng, ['、', '3', '一', 'っ', 'か']))
  }

  if not reading.is_empty() and rng.below(8) == 0 { reading.remove(rng.below(reading.size)) }
  reading
}

// These are stretches of the phrase, with about the sounds that they have there. A third of the
// cases get none.
fn Case.random_words(self, edit rng: random.Rng) -> List<Entry> {
  if @phrase.size < 2 or rng.below(3) == 0 { return [] }
  var entries = List<Entry>()
  for _ in 0..=rng.below(2) {
    starts = @random_starts(edit rng)
    for _ in 0..=rng.below(8) {
      from = rng.below(@phrase.size - 1)
      to = min(from + 2 + rng.below(1 + rng.below(4)), @phrase.size)
      var text = copy @phrase[from..to]
      if rng.below(2) == 0 { text.retain(character => not punctuation.has(character)) }
      entries.push(Entry { text, sounds: unchanged(@reading[starts[from]..starts[to]], edit rng) })
    }
  }

  entries
}

// Guesses where each character starts in the reading, going by any placement and division that
// there is.
fn Case.random_starts(self, edit rng: random.Rng) -> List<Int> {
  var parts = List<Part>()
  for run in rng.choice(@placements(0, 0)) else [] {
    parts += rng.choice(@divisions(run)) else [run]
  }

  var starts: List<Int> = [0]
  for at in 0..@phrase.size {
    size = if parts.first_where(part => part.from <= at < part.to) is some(part) {
      (part.end - starts[at] + rng.below(part.to - at)) / (part.to - at)
    } else {
      if @is_left_out(at) { 0 } else { 1 }
    }

    starts.push(min(starts[at] + size, @reading.size))
  }

  starts
}

// Returns sounds that might have turned into these.
fn unchanged(heard: [Char], edit rng: random.Rng) -> List<Char> {
  var sounds = copy heard
  for change in "{voicings} {linkings}".words().map(word => word.char_list()) {
    if sounds.first() == change[1] and rng.below(2) == 0 { sounds[0] = change[0] }
  }

  if sounds.last() != 'っ' { return sounds }
  endings = ["っ", "く", "つ", "う", "ゅう"]
  sounds[..sounds.size - 1] + endings[rng.below(endings.size)].char_list()
}

// What an entry that isn't a mark lists, or none if it's refused.
fn listed_by(entry: Entry) -> List<Entry>? {
  if entry.text.all(is_kana) or entry.text.any(character => punctuation.has(character)) {
    return none
  }

  if not entry.sounds.all(is_kana) { return none }
  var alone = Case { phrase: entry.text, reading: entry.sounds, listed: [], known: [] }
  alone.decide_each_ke()
  parts = try alone.agreed_parts()
  if parts.any(((_, is_one_run)) => not is_one_run) { return none }
  parts.map(((part, _)) => Entry {
    text: alone.meanings(part),
    sounds: entry.sounds[part.start..part.end],
  })
}

fn add(edit dictionary: Dictionary, entry: Entry) {
  dictionary.add(Text.from_chars(entry.text), [Text.from_chars(entry.sounds)])
}

fn Case.first_stray(self) -> Char? {
  @reading.first_where(each => kanji.has(each) or not (is_kana(each) or @phrase.has(each)))
}

// Scatters spaces through a third of the readings, whether or not the phrase has any.
fn with_spaces(take reading: List<Char>, edit rng: random.Rng) -> List<Char> {
  if rng.below(3) > 0 { return reading }
  for _ in 0..=rng.below(4) { reading.insert(rng.below(reading.size + 1), ' ') }
  reading
}

test "the package agrees with the model" (seed: u32) {
  var rng = random.new(seed)
  for _ in 0..200 {
    var case = random_case(edit rng)
    phrase = Text.from_chars(case.phrase)
    printed = with_spaces(case.reading, edit rng)
    reading = Text.from_chars(printed)

    // If no line has a space inside it, the phrase is annotated as it would be if the reading had
    // none.
    has_own_space = phrase.split('\n').any(line => line.trim().has(' '))
    case.reading = printed.filter(character => character != ' ' or has_own_space)
    known = KnownKanji(case.known.map(character => "{character}").join(" "))
    var dictionary = Dictionary()
    for entry in case.listed { add(edit dictionary, entry) }
    for entry in case.random_words(edit rng) {
      if listed_by(entry) is some(more) {
        add(edit dictionary, entry)
        case.listed += more
      } else {
        expect add(edit dictionary, entry) fails _
      }
    }

    case.decide_each_ke()
    if case.first_stray() is some(stray) {
      expect furigana.annotate(phrase, reading, dictionary, known) fails :stray_character("{stray}")
      continue
    }

    verdict = case.verdict() else {
      expect furigana.annotate(phrase, reading, dictionary, known) fails :mismatch
      continue
    }

    expect furigana.annotate(phrase, reading, dictionary, known, :share) == verdict.annotated
    if verdict.first_ambiguous is some(stretch) {
      expect furigana.annotate(phrase, reading, dictionary, known) fails :ambiguous(stretch)
    } else {
      expect furigana.annotate(phrase, reading, dictionary, known) == verdict.annotated
    }
  }
}
