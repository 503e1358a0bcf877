// Recognizes a kanji's known reading when it's changed by the sounds next to it.
import ./letters { Letter }

// Returns where a known reading ends, if the letters from `start` on begin with some form of it.
pub fn end_of(sounds: [Char], reading: [Letter], start: Size) -> Size? {
  // A reading is always recognized as it's listed, and no change leaves it without a sound.
  claim if start + sounds.size <= reading.size
      and (every at, sound in sounds { reading[start + at].key == sound }) {
    result is some(end) and end == start + sounds.size
  }

  claim if result is some(end) and sounds.size > 0 { start < end <= reading.size }

  if is_clipped_ten(sounds, reading, start) { return start + 2 }
  end = start + sounds.size
  if end > reading.size { return none }
  for at, sound in sounds {
    heard = reading[start + at].key
    if heard == sound { continue }
    if at == 0 and start > 0 and can_follow(reading[start - 1], sound, heard) { continue }
    if at > 0
        and at == sounds.size - 1
        and can_be_cut_short(sounds)
        and is_doubling(reading, end - 1) {
      continue
    }

    return none
  }

  end
}

// Says whether a reading's first sound can turn into `heard` after the letter before it.
fn can_follow(before: Letter, sound: Char, heard: Char) -> Bool {
  if before.kind == :punctuation { return false }
  is_voiced_form(sound, heard) or (before.key == 'ん' and linked_form(sound) == heard)
}

// Rendaku, as in 手紙 (てがみ), 散歩 (さんぽ) and 稲妻 (いなずま).
fn is_voiced_form(sound: Char, heard: Char) -> Bool {
  // Unicode has each voiced kana right after its plain one.
  step = Int(heard) - Int(sound)
  match sound {
    'か' | 'き' | 'く' | 'け' | 'こ' | 'さ' | 'し' | 'す' | 'せ' | 'そ' | 'た' | 'て' | 'と' =>
      step == 1
    'は' | 'ひ' | 'ふ' | 'へ' | 'ほ' => step is 1 | 2
    'ち' => heard is 'ぢ' | 'じ'
    'つ' => heard is 'づ' | 'ず'
    else => false
  }
}

// Renjō, where a vowel takes on the ん before it, as in 反応 (はんのう).
table linked_form(vowel: Char) -> Char? {
  'あ' => 'な'
  'い' => 'に'
  'う' => 'ぬ'
  'え' => 'ね'
  'お' => 'の'
  else => none
}

const ten: List<Char> = ['じ', 'ゅ', 'う']

// Gemination, where a reading's last sound becomes っ, as in 学校 (がっこう) and 十回 (じゅっかい).
fn can_be_cut_short(sounds: [Char]) -> Bool {
  require sounds.size > 0

  sounds[sounds.size - 1] is 'つ' | 'ち' | 'く' | 'き' | 'り' or sounds == ten
}

// じゅう can also lose its ゅ, as in 十回 (じっかい).
fn is_clipped_ten(sounds: [Char], reading: [Letter], start: Size) -> Bool {
  sounds == ten and letters.stand_at(['じ'], reading, start) and is_doubling(reading, start + 1)
}

// Says whether there's a っ here, before a consonant that compounds double: k, s, t or p.
fn is_doubling(reading: [Letter], at: Int) -> Bool {
  require 0 <= at <= reading.size

  next = reading.get(at + 1) else return false
  reading[at].key == 'っ' and doubled_kana.has(next.key)
}

const doubled_kana = "かきくけこさしすせそたちつてとぱぴぷぺぽ".char_list()
