// Decides which annotations a learner can do without.
import ./full_size_ke { split_assuming_small }
import ./letters { Letter }

pub type KnownKanji { keys: Set<Char> }

// The learner knows each kanji in this text, and each sign or mark, such as a digit or ○.
pub fn KnownKanji.new(text: Str = "") -> KnownKanji {
  claim every key: Char {
    result.knows(key) == any letter in split_assuming_small(text) { letter.key == key }
  }

  KnownKanji { keys: Set.of(split_assuming_small(text).map(letter => letter.key)) }
}

// Letters that share an annotation keep it if even one of them is new to the learner.
pub fn needs_help(known: KnownKanji, written: [Letter]) -> Bool {
  claim result == any letter in written { is_new(letter, known) }

  written.any(letter => letter.kind is :kanji | :sign and not known.keys.has(letter.key))
}

pub spec fn is_new(letter: Letter, known: KnownKanji) -> Bool {
  letter.kind is :kanji | :sign and not known.knows(letter.key)
}

pub spec fn KnownKanji.knows(self, key: Char) -> Bool { @keys.has(key) }
