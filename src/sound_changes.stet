// Recognizes the known reading of a kanji or a word when it's changed by the sounds next to it.
import ./letters { Letter }

// Returns where a known reading ends, if the letters from `start` on begin with some form of it.
pub fn end_of(sounds: [Char], reading: [Letter], start: Size, is_word: Bool = false) -> Size? {
  // A reading is always recognized as it's listed, and no change leaves it without a sound.
  claim if start + sounds.size <= reading.size
      and (every at, sound in sounds { reading[start + at].key == sound }) {
    result is some(end) and end == start + sounds.size
  }

  claim if result is some(end) and sounds.size > 0 { start < end <= reading.size }

  ends_in_ten = if is_word { sounds.last_items(ten.size) == ten } else { sounds == ten }

  // じゅう can lose a kana as it's cut short, as in 十回 (じっかい).
  is_clipped = ends_in_ten and is_doubling(reading, start + sounds.size - 2)
  size = if is_clipped { sounds.size - 1 } else { sounds.size }
  end = start + size
  if end > reading.size { return none }
  for at, sound in sounds[..size] {
    heard = reading[start + at].key
    if heard == sound { continue }
    if at == 0 and start > 0 and can_follow(reading[start - 1], sound, heard) { continue }
    if at > 0
        and at == size - 1
        and (ends_in_ten or can_be_cut_short(sound))
        and is_doubling(reading, end - 1) {
      continue
    }

    return none
  }

  end
}

// Says whether a reading's first sound can turn into `heard` after the letter before it.
fn can_follow(before: Letter, sound: Char, heard: Char) -> Bool {
  if before.kind == :punctuation { return false }
  is_voiced_form(sound, heard) or (before.key == 'ん' and linked_form(sound) == heard)
}

// Rendaku, as in 手紙 (てがみ), 散歩 (さんぽ) and 稲妻 (いなずま).
fn is_voiced_form(sound: Char, heard: Char) -> Bool {
  // Unicode has each voiced kana right after its plain one.
  step = Int(heard) - Int(sound)
  match sound {
    'か' | 'き' | 'く' | 'け' | 'こ' | 'さ' | 'し' | 'す' | 'せ' | 'そ' | 'た' | 'て' | 'と' =>
      step == 1
    'は' | 'ひ' | 'ふ' | 'へ' | 'ほ' => step is 1 | 2
    'ち' => heard is 'ぢ' | 'じ'
    'つ' => heard is 'づ' | 'ず'
    else => false
  }
}

// Renjō, where a vowel takes on the ん before it, as in 反応 (はんのう).
table linked_form(vowel: Char) -> Char? {
  'あ' => 'な'
  'い' => 'に'
  'う' => 'ぬ'
  'え' => 'ね'
  'お' => 'の'
  else => none
}

const ten: List<Char> = ['じ', 'ゅ', 'う']

// Gemination, where a reading's last sound becomes っ, as in 学校 (がっこう).
fn can_be_cut_short(last: Char) -> Bool { last is 'つ' | 'ち' | 'く' | 'き' | 'り' }

// Says whether there's a っ here, before a consonant that compounds double: k, s, t or p.
fn is_doubling(reading: [Letter], at: Int) -> Bool {
  require 0 <= at

  at < reading.size - 1 and reading[at].key == 'っ' and doubled_kana.has(reading[at + 1].key)
}

const doubled_kana = "かきくけこさしすせそたちつてとぱぴぷぺぽ".char_list()
