// Decides which annotations a learner can do without.
import ./letters { Letter, small_ke }

pub type KnownKanji { keys: Set<Char> }

// The learner knows each kanji in this text, and each sign or mark, such as a digit or ○.
pub fn KnownKanji.new(text: Str = "") -> KnownKanji {
  claim every key: Char {
    result.knows(key) == any letter in letters_of(text) { letter.key == key }
  }

  KnownKanji { keys: Set.of(letters_of(text).map(letter => letter.key)) }
}

fn letters_of(text: Str) -> List<Letter> { letters.with_ke(letters.split(text), text, small_ke) }

// Letters that share an annotation keep it if even one of them is new to the learner.
pub fn needs_help(known: KnownKanji, written: [Letter]) -> Bool {
  claim result == any letter in written { is_new(letter, known) }

  written.any(letter => letter.kind is :kanji | :sign and not known.keys.has(letter.key))
}

pub spec fn is_new(letter: Letter, known: KnownKanji) -> Bool {
  letter.kind is :kanji | :sign and not known.knows(letter.key)
}

pub spec fn KnownKanji.knows(self, key: Char) -> Bool { @keys.has(key) }
