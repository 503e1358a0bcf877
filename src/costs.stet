// Ranks the ways of placing a phrase's runs in its reading. The one with the lowest cost is best.

import ./letters { Letter }

// What's unlikely about a way of placing the runs so far. It counts the runs that their known
// readings don't account for, and first of all those of them that start with an odd sound.
pub data Cost { odd_starts: Size = 0, unknown_runs: Size = 0 }

pub Cost is Ordered

pub fn with_unknown_run(so_far: Cost, first: Letter) -> Cost {
  proved require is_within(so_far, 1 << 48)  // No list of letters is longer than that.

  Cost {
    odd_starts: so_far.odd_starts + if is_odd_start(first.key) { 1 } else { 0 },
    unknown_runs: so_far.unknown_runs + 1,
  }
}

// These kana finish the sound before them, so a kanji's reading hardly ever begins with one.
pub fn is_odd_start(key: Char) -> Bool {
  key is 'ぁ' | 'ぃ' | 'ぅ' | 'ぇ' | 'ぉ' | 'ゃ' | 'ゅ' | 'ょ' | 'ゎ' | 'っ' | 'ん' | 'ー'
}

pub spec fn is_within(cost: Cost, limit: Int) -> Bool {
  cost.odd_starts <= cost.unknown_runs <= limit
}
