# furigana
A Stet package that combines a Japanese phrase with its reading, and puts each part of the reading over the characters that it belongs to.

Add it to your program with `stet add PATH/TO/THIS/FOLDER local/furigana`, and then:

```stet
import local/furigana { Dictionary, KnownKanji }

fn main() {
  // The kana that are already written anchor the reading.
  Console.print(furigana.annotate("食べ物", "たべもの"))  // [食|た]べ[物|もの]
  Console.print(furigana.annotate("学校", "がっこう"))  // [学校|がっこう]

  // Known readings divide a run of kanji, even where their sounds change.
  var dictionary = Dictionary()
  dictionary.add("学", ["ガク", "まな"])
  dictionary.add("校", ["コウ"])
  Console.print(furigana.annotate("学校", "がっこう", dictionary))  // [学|がっ][校|こう]

  // The learner gets no help with the kanji that they know.
  annotated = furigana.annotate("学校", "がっこう", dictionary, KnownKanji("学"))
  Console.print(annotated)  // 学[校|こう]
  Console.print(furigana.strip(annotated))  // 学校
}
```
demo/main.stet is a longer example, which also handles errors.

| Call | What it does |
|-|-|
| `annotate(phrase, reading, dictionary, known, if_ambiguous)` | Returns the phrase with each annotation as `[text\|reading]`. The last three are optional. |
| `align(…)` | Takes the same arguments, and returns a list of `Segment { text, reading, needs_annotation }`, from which you can write HTML or any other format. |
| `strip(annotated)` | Returns the phrase. It fails with `Malformed` if the brackets or escapes are broken. |
| `Dictionary()`, `add(kanji, readings)` | Holds readings for single kanji, in plain hiragana or katakana. `add` fails with an `EntryError` for anything else. |
| `KnownKanji(text)` | Holds the characters that the learner knows. |

If the phrase has a bracket, a bar or a backslash of its own, `annotate` puts a backslash before it.

## How a reading is divided
Write the reading in ordinary kana spelling, so the particle は is は and not わ. It may repeat the phrase's punctuation or leave it out.

A run of kanji is divided if the dictionary accounts for it in exactly one way. Otherwise it gets one shared annotation, as in `[今日|きょう]`, which stays until the learner knows all of its kanji. The dictionary needn't list these changes:

| Change | Examples |
|-|-|
| A first sound is voiced | 手紙 て**が**み, 散歩 さん**ぽ**, 人々 ひと**び**と |
| A last つ, ち, く, き or り, or the end of じゅう, becomes っ | 学校 が**っ**こう, 十回 じゅ**っ**かい or じ**っ**かい |
| A vowel takes on the ん before it | 反応 はん**の**う |

It does have to list other forms, such as あま for 雨.

`annotate` and `align` fail with an `AlignError`:

| Error | When |
|-|-|
| `:mismatch` | The reading can't be this phrase's, as with 食べる and のむ. |
| `:stray_character(text)` | The reading has a kanji, or something else that isn't kana and isn't in the phrase. |
| `:ambiguous(stretch)` | The phrase's kana fit in several places, as the の of 物の怪 does in もののけ. A known reading for 物 or 怪 settles that. Or pass `if_ambiguous: :share` to get `[物の怪\|もののけ]`. |

A book of 260,000 characters takes about 0.1 s. Time and memory are about quadratic for text that fits its reading in very many ways, such as 亜あ亜あ… read as ああああ…, where 2,000 characters take 0.15 s and about 100 MB.

## What's proved
These hold for every call that returns a result:
- The readings of `align`'s segments, in order, spell the supplied reading byte for byte, and their texts spell the phrase.
- `strip` doesn't refuse what `annotate` wrote, and gives back the phrase byte for byte.

## What's only tested
- Which part of the reading goes over which characters, that `annotate` prints those parts, and which phrases are refused.
- That kana get no annotation (unless you ask for `:share`), and that just the known kanji lose theirs.
- That no input causes a panic.

The tests have examples, generated text with awkward characters, and a model that lists every way of reading small phrases. They haven't been run against a real dictionary.
