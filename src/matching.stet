// Says whether a reading has a phrase's anchor at some position.
import ./letters { Letter }

// The key of a ッ that may be read つ. Any other ッ has the key っ.
pub const either_tsu: Char = 'ッ'

// Says whether a letter of the phrase can be read as one of the reading's.
fn matches(written_key: Char, heard_key: Char) -> Bool {
  heard_key == written_key or (written_key == either_tsu and heard_key is 'っ' | 'つ')
}

// Says whether the letters from `start` on begin with a match for each of these keys.
pub fn stand_at(keys: [Char], heard: [Letter], start: Size) -> Bool {
  claim result == are_at(keys, heard, start)

  if start > heard.size - keys.size { return false }
  for at, key in keys {
    if not matches(key, heard[start + at].key) { return false }
  }

  true
}

pub spec fn are_at(keys: [Char], heard: [Letter], start: Int) -> Bool {
  0 <= start <= heard.size - keys.size
    and every at, key in keys { matches(key, heard[start + at].key) }
}
