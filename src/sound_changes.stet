// Recognizes the known reading of a kanji or a word when it's changed by the sounds next to it.
import ./letters { Letter }

// Returns where a known reading ends, if the letters from `start` on begin with some form of it.
pub fn end_of(sounds: [Char], heard: [Letter], start: Size, is_word: Bool = false) -> Size? {
  // A reading is always recognized as it's listed, and no change leaves it without a sound.
  claim if start + sounds.size <= heard.size
      and (every at, sound in sounds { heard[start + at].key == sound }) {
    result is some(end) and end == start + sounds.size
  }

  claim if result is some(end) and sounds.size > 0 { start < end <= heard.size }

  ends_in_ten = if is_word { sounds.last_items(ten.size) == ten } else { sounds == ten }

  // じゅう can lose a kana as it's cut short, as in 十回 (じっかい).
  is_clipped = ends_in_ten and is_doubling(heard, start + sounds.size - 2)
  size = if is_clipped { sounds.size - 1 } else { sounds.size }
  end = start + size
  if end > heard.size { return none }
  for at, sound in sounds[..size] {
    found = heard[start + at].key
    if found == sound { continue }
    if at == 0 and start > 0 and can_follow(heard[start - 1], sound, found) { continue }
    if at > 0
        and at == size - 1
        and (ends_in_ten or can_be_cut_short(sound))
        and is_doubling(heard, end - 1) {
      continue
    }

    return none
  }

  end
}

// Says whether a reading's first sound can turn into `changed` after the letter before it.
fn can_follow(before: Letter, sound: Char, changed: Char) -> Bool {
  if before.kind == :punctuation { return false }
  is_voiced_form(sound, changed) or (before.key == 'ん' and linked_form(sound) == changed)
}

// Rendaku, as in 手紙 (てがみ), 散歩 (さんぽ) and 稲妻 (いなずま).
fn is_voiced_form(sound: Char, changed: Char) -> Bool {
  // Unicode has each voiced kana right after its plain one.
  step = Int(changed) - Int(sound)
  match sound {
    'か' | 'き' | 'く' | 'け' | 'こ' | 'さ' | 'し' | 'す' | 'せ' | 'そ' | 'た' | 'て' | 'と' =>
      step == 1
    'は' | 'ひ' | 'ふ' | 'へ' | 'ほ' => step is 1 | 2
    'ち' => changed is 'ぢ' | 'じ'
    'つ' => changed is 'づ' | 'ず'
    else => false
  }
}

// Renjō, where a vowel takes on the ん before it, as in 反応 (はんのう).
table linked_form(vowel: Char) -> Char? {
  'あ' => 'な'
  'い' => 'に'
  'う' => 'ぬ'
  'え' => 'ね'
  'お' => 'の'
  else => none
}

const ten: List<Char> = ['じ', 'ゅ', 'う']

// Gemination, where a reading's last sound becomes っ, as in 学校 (がっこう).
fn can_be_cut_short(last: Char) -> Bool { last is 'つ' | 'ち' | 'く' | 'き' | 'り' }

// Says whether there's a っ here, before a consonant that compounds double: k, s, t or p.
fn is_doubling(heard: [Letter], at: Int) -> Bool {
  require 0 <= at

  at < heard.size - 1 and heard[at].key == 'っ' and doubled_kana.has(heard[at + 1].key)
}

const doubled_kana = "かきくけこさしすせそたちつてとぱぴぷぺぽ".char_list()
