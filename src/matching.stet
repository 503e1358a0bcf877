// Says whether a reading has a phrase's anchor at some position.
import ./letters { Letter }

// The key of a ッ that may be read つ. Any other ッ has the key っ.
pub const either_tsu: Char = 'ッ'

// Says whether a letter with the key `written` can be read as one with the key `heard`.
fn matches(written: Char, heard: Char) -> Bool {
  heard == written or (written == either_tsu and heard is 'っ' | 'つ')
}

// Says whether the letters from `start` on begin with a match for each of these keys.
pub fn stand_at(keys: [Char], letters: [Letter], start: Size) -> Bool {
  claim result == are_at(keys, letters, start)

  if start > letters.size - keys.size { return false }
  for at, key in keys {
    if not matches(key, letters[start + at].key) { return false }
  }

  true
}

pub spec fn are_at(keys: [Char], letters: [Letter], start: Int) -> Bool {
  0 <= start <= letters.size - keys.size
    and every at, key in keys { matches(key, letters[start + at].key) }
}
