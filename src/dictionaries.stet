// Holds the known readings of kanji, signs, marks and words.
import unicode
import ./entries { EntryError, Listing }
import ./full_size_ke { lookup_key, small_ke, small_ke_sounds, undecided_ke }
import ./letters { Letter }

pub type Dictionary {
  // These are listed under the key of a letter, or the keys of a word.
  readings: Map<List<Char>, List<List<Char>>>,
  // The sizes of the words that start with each pair of keys. However many words start alike, it
  // takes just one lookup for each size to find those that a phrase has.
  word_sizes: Map<(Char, Char), List<Size>> = Map(),
  // The spelling of each punctuation mark that has a reading.
  marks: Set<Text> = Set(),
}
  claim every _, known in @readings {
    every sounds in known { sounds.size > 0 }
  }
  claim every keys, _ in @readings {
    keys.size < 2 or (@word_sizes.get((keys[0], keys[1])) is some(sizes) and sizes.has(keys.size))
  }
  claim every _, sizes in @word_sizes {
    every size in sizes { size >= 2 }
  }

// A new dictionary knows only the small ヵ and ヶ, which lists of kanji leave out.
pub fn Dictionary.new() -> Dictionary {
  counter: List<List<Char>> = small_ke_sounds.map(sound => [sound])
  Dictionary { readings: Map.of_pairs([(['ゕ'], counter), ([small_ke], counter)]) }
}

// Adds to the readings of a kanji or a word, which may be in hiragana or katakana. If the entry has
// kana, as 食べ物 does, each of its runs gets its part of the readings. If it fails, it adds none.
pub fn Dictionary.add(edit self, kanji: Str, readings: [Text]) fails EntryError {
  spec given = entries.listings(kanji, readings)

  claim succeeds == (given succeeds)

  // The dictionary gains just what the entry lists, and loses nothing.
  claim every listing: Listing {
    @lists(listing) == ((succeeds and given.has(listing)) or (old self).lists(listing))
  }

  // A mark is listed once it's been given a reading, and not before.
  claim every mark: Text {
    is_added = succeeds and readings.size > 0 and is_mark(kanji) and spelling_of(kanji) == mark
    @marks.has(mark) == (is_added or (old @marks).has(mark))
  }

  listings = entries.listings(kanji, readings)
  for at, listing in listings {
    invariant every other: Listing {
      @lists(other) == (listings[..at].has(other) or (old self).lists(other))
    }

    @add_listing(listing)
  }

  if not readings.is_empty() and is_mark(kanji) { @marks.add(spelling_of(kanji)) }
}

fn Dictionary.add_listing(edit self, listing: Listing) {
  proved require listing.sounds.size > 0
  claim every other: Listing {
    @lists(other) == (other == listing or (old self).lists(other))
  }

  @readings.get_or_insert(listing.keys, []).push_unique(listing.sounds)
  if listing.keys is [first, second, ..] {
    @word_sizes.get_or_insert((first, second), []).push_unique(listing.keys.size)
  }
}

spec fn Dictionary.lists(self, listing: Listing) -> Bool {
  @readings.get(listing.keys) is some(known) and known.has(listing.sounds)
}

fn is_mark(entry: Str) -> Bool {
  letters.split(entry) is [letter] and letter.kind == :punctuation
}

// A key can't say whether a mark is listed, since 🇯🇵 and 🇯🇲 share one. This tells those apart, and
// still ignores a mark's width and whether it's drawn as an emoji.
fn spelling_of(mark: Str) -> Text {
  unicode.nfkc(mark).replace("\u{fe0e}", "").replace("\u{fe0f}", "")
}

// Returns the listed readings of one letter of a phrase, or of the word that several of them spell.
pub fn readings_of(dictionary: Dictionary, written: [Letter]) -> [List<Char>] {
  claim every sounds in result { sounds.size > 0 }

  // They're just those that were added for these letters, with ヶ for an undecided ケ. A word
  // never reaches across punctuation.
  claim every listing: Listing {
    if spells(written, listing.keys) {
      result.has(listing.sounds)
        == (dictionary.lists(listing) and every letter in written { letter.kind != :punctuation })
    }
  }

  if written.any(letter => letter.kind == :punctuation) { return [] }
  if dictionary.readings.get(written.map(lookup_key)) is some(found) { found } else { [] }
}

spec fn spells(written: [Letter], keys: [Char]) -> Bool {
  keys.size == written.size and every at, letter in written {
    keys[at] == if letter.key == undecided_ke { small_ke } else { letter.key }
  }
}

// Returns the sizes of the entries that these letters might start with, which always include 1.
pub fn entry_sizes(dictionary: Dictionary, written: [Letter]) -> List<Size> {
  proved require written.size > 0
  claim every size in result { 1 <= size <= written.size }
  claim every size in 1..=written.size {
    result.has(size) or (size > 1 and readings_of(dictionary, written[..size]).is_empty())
  }

  [first, second, ..] = written else return [1]
  sizes = dictionary.word_sizes.get((lookup_key(first), lookup_key(second))) else return [1]
  [1] + sizes.filter(size => size <= written.size)
}

// Says whether this letter of the text is a punctuation mark that has any readings.
pub fn lists_mark(dictionary: Dictionary, letter: Letter, text: Str) -> Bool {
  proved require letters.lie_in([letter], text.bytes)

  // The key rules out most marks, and is quicker to look up.
  letter.kind == :punctuation
    and dictionary.readings.has([letter.key])
    and dictionary.marks.has(spelling_of(text[letter.start..letter.end]))
}
