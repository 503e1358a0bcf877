# furigana
Japanese texts for learners print small phonetic letters, called *kana*, above *kanji*, the characters whose sounds can't be seen from their shapes. This Stet package works out those annotations. You give it a phrase and its whole reading in kana, and it puts each part of the reading over the characters that it belongs to.

## Getting started
Add it to your program with `stet add PATH/TO/THIS/FOLDER local/furigana`. Then put this in src/main.stet, and `stet run` prints what the comments show.

```stet
import local/furigana { Dictionary, KnownKanji }

fn main() {
  // The kana that are already written show where the reading divides.
  Console.print(furigana.annotate("食べ物", "たべもの"))  // [食|た]べ[物|もの]
  Console.print(furigana.annotate("学校", "がっこう"))  // [学校|がっこう]

  // A dictionary divides it among neighboring kanji, even where their sounds change.
  var dictionary = Dictionary()
  dictionary.add("学", ["ガク", "まな"])
  dictionary.add("校", ["コウ"])
  Console.print(furigana.annotate("学校", "がっこう", dictionary))  // [学|がっ][校|こう]

  // A word that can't be read kanji by kanji is listed whole. A reading may have spaces.
  dictionary.add("昨日", ["きのう"])
  sentence = furigana.annotate("昨日学校へ", "きのう がっこうへ", dictionary)
  Console.print(sentence)  // [昨日|きのう][学|がっ][校|こう]へ

  // The learner gets no help with the kanji that they know.
  annotated = furigana.annotate("学校", "がっこう", dictionary, KnownKanji("学"))
  Console.print(annotated)  // 学[校|こう]
  Console.print(furigana.strip(annotated))  // 学校
}
```
demo/main.stet is a longer example, which also handles errors.

| Call | What it does |
|-|-|
| `annotate(phrase, reading, dictionary, known, if_ambiguous)` | Returns the phrase with each annotation as `[text\|reading]`, and a backslash before any bracket, bar or backslash of its own. The last three arguments are optional. |
| `align(…)` | Takes the same arguments, and returns a list of `Segment { text, reading, needs_annotation }`, from which you can write HTML or any other format. |
| `strip(annotated)` | Returns the phrase. It fails with `Malformed` if the brackets or escapes are broken. |
| `Dictionary()`, `add(kanji, readings)` | Holds the readings that you list, in plain hiragana or katakana. |
| `KnownKanji(text)` | Holds the characters that the learner knows. |

## How a reading is divided
A *run* is a stretch of the phrase that needs a reading, which usually means kanji that stand together. In 食べ物, the runs are 食 and 物.

1. **The phrase's own kana are found in the reading,** and each run gets the sounds that lie between them. If the kana fit in several places, the place that the dictionary supports best is chosen. If there's a tie, that stretch is *ambiguous*, and the call fails.
2. **Each run is divided into pieces** if the dictionary accounts for all of it in exactly one way. Otherwise it gets one shared annotation, as in `[今日|きょう]`.
3. **An annotation is left out** if the learner knows all of the kanji under it.

A piece is one character or a listed word. A word's characters have to stand side by side, with no punctuation or space between them. It isn't a piece where smaller entries account for the same characters and sounds, so listing 学校 beside 学 and 校 still gives `[学|がっ][校|こう]`.

Sounds change inside compounds. The dictionary needn't list these changes, at either end of a kanji or a word:

| Change | Examples |
|-|-|
| A first sound is voiced | 手紙 て**が**み, 散歩 さん**ぽ**, 人々 ひと**び**と |
| A last つ, ち, く, き or り, or the end of じゅう, becomes っ | 学校 が**っ**こう, 十回 じゅ**っ**かい or じ**っ**かい |
| A vowel takes on the ん before it | 反応 はん**の**う |

The じゅう may end a word's reading, as in 20回 (にじっかい), but has to be all of a single character's. The dictionary does have to list other forms, such as あま for 雨.

## Other characters
### Digits, symbols and punctuation
A *sign* is a digit, a letter of another script or a symbol that's read aloud, such as %. It's treated like a kanji, so it's part of a run, as in `[3月|さんがつ]`. You can list its readings, and its annotation stays until the learner knows it. A character such as ², ₂, ①, ㋐, ㊙ or Ⅹ is a sign of its own, and isn't the plain one in a reading, in the dictionary or to a learner.

A *mark* is punctuation or any other symbol, such as ○, −, 〜 or ™. It's silent unless you list a reading for it, which makes it a sign. With ○ as まる, ○月 gives `[○月|まるがつ]`, and with 月 as がつ too it gives `[○|まる][月|がつ]`.

The reading may repeat a sign or a mark, in either width, wherever the phrase has it, or nowhere. What it repeats is placed as kana are, and gets no annotation, as in `3[月|がつ]`.

A *break* is a line break, or one of 。！？「」『』, in either width, that you haven't listed. It ends a run even if the reading leaves it out, and its place in the reading is then found as a kana's is. So 昨日。明日。 read きのうあした is ambiguous with no dictionary, and gives `[昨日|きのう]。[明日|あした]。` with either word listed. Other marks and spaces that are left out don't end a run, as in `[今日、学校|きょうがっこう]`.

### Spaces
A space may be ordinary, full-width or another width, but a tab or a line break isn't one. If the phrase has a space inside a line, the reading repeats all of the phrase's spaces, indents included, or none, and has no others.

Otherwise the reading may have any number of spaces, anywhere, and they're called *extra*. The phrase is annotated, or refused, as it would be without them, so they don't help to place kana or to divide a run, and they don't stop a sound from changing. Spaces at the start or end of the phrase's lines then make no difference either, and stay in the output.

Brackets never have extra spaces. But `align`'s segments still spell the reading exactly, so a space between two annotations is a plain segment with no text, and **one in the middle of an annotation stays in that segment's reading.** With no dictionary, 山田太郎 read `やまだ たろう` is one segment with that reading, and `annotate` gives `[山田太郎|やまだたろう]`.

### ッ, ヶ and ケ
A ッ or ｯ directly after a kanji or a sign may be read つ or っ, as in `[四|よ]ッ[谷|や]` (よつや) and `[江戸|えど]ッ[子|こ]` (えどっこ).

The small ヵ and ヶ count as kanji, and every dictionary has か, が and こ for them. A full-size ケ may be the kana, as in 負ケ戦, or stand for ヶ, as in 霞ケ関, with whatever readings you list for ヶ. If the dictionary divides its run, that decides which it is. Otherwise it's guessed from the kana that it could stand on, once each kanji and each unbroken stretch of signs on either side has been left one. It's the kana if those have a け and no か, が or こ.

## Dictionary entries
An entry is one kanji, sign or mark, or else a *word* of two or more kanji or signs, such as 昨日, 霞ヶ関 or 20日. Readings add up, and the order of entries doesn't matter.

An entry may have kana too. It's fitted to each reading as that phrase would be with no dictionary, and each of its runs is listed with its part. So 手伝う (てつだう) lists 手伝 as てつだ, which also applies in 手伝った, and 食べ物 (たべもの) lists 食 and 物.

## Errors
`annotate` and `align` fail with an `AlignError`:

| Error | When |
|-|-|
| `:mismatch` | The reading can't be this phrase's, as with 食べる and のむ. |
| `:stray_character(text)` | The reading has a kanji, or something else that isn't kana or a space and isn't in the phrase. |
| `:ambiguous(stretch)` | A stretch is ambiguous, as 物の怪 is when it's read もののけ. A listed reading for 物 or 怪 settles that. Or pass `if_ambiguous: :share` to get `[物の怪\|もののけ]`. |

`add` fails with an `EntryError`, and then adds nothing:

| Error | When |
|-|-|
| `:not_one_kanji(entry)` | The entry has no kanji or sign at all, and isn't a single mark. It may be empty, a space, or all kana. |
| `:has_punctuation(entry)` | The entry has white space or a mark, listed or not, beside its kanji or signs, as in 山・田. |
| `:not_kana(reading)` | A reading is empty, or has something other than kana, even a space. |
| `:does_not_fit(reading)` | A reading can't be this entry's, as with 食べる and のむ. |
| `:fits_several_ways(reading)` | The entry's kana fit a reading in several places, as with 物の怪 and もののけ. List its runs on their own instead. |

## Limits
These can give a wrong reading with no warning:
- **A particle is spelled as it sounds.** Spell the phrase's own kana as it does, so the particle は is は and not わ. Otherwise the call fails, or finds that kana in some kanji's reading: 私は花を見た read わたしわはなをみた gives `[私|わたしわ]は[花|な]を[見|み]た`.
- **The dictionary lacks the right reading,** which can be worse than having no dictionary. With only 話 as はなし, 話し仕事 (はなししごと) gives `[話|はなし]し[仕事|ごと]`.
- **A ケ is silent or read の.** 池ケ谷 (いけのや) gives `[池|い]ケ[谷|のや]`, and as an entry it lists 池 as い. Write ヶ there, in phrases and in entries.
- **An unlisted mark is read aloud.** Its sound goes to the kanji next to it, or the call fails if there's none. Marks that only look alike, such as 〜 (U+301C) and ～ (U+FF5E), each need an entry.

These refuse a right reading, or annotate more or less than you'd expect:
- A sign can't be silent, even if it's a bullet, an emoji or a listed mark, so have the reading repeat it. Otherwise ①山田 gives `[①山田|やまだ]`, and ①これは本 is refused. Once 〜 is listed, ね〜 can't be read as ね.
- One mark can't have two uses in a phrase. 今日は，1,000円です is refused if the reading keeps the first comma and not the second.
- A reading can't repeat 〇 (U+3007), which is a kanji. Write ○ (U+25CB) for a blank.
- A ケ before katakana is always the kana, so write 8ヶマッチ and not 8ケマッチ.
- A ケ that's the kana doesn't always help to place others. With no dictionary, 負ケの物語 is ambiguous, though 負けの物語 isn't.
- After a kanji, 々 always repeats that one kanji. So an entry for 々 doesn't divide 酒々井 (しすい), and a learner who knows 分 gets no help with the 々々 of 部分々々.

## Time and memory
Loading 200,000 words takes about 0.5 s. A book of 260,000 characters takes about 0.1 s, with or without punctuation in its reading, or up to 0.9 s if it's nearly all long runs of those words.

Time and memory are about quadratic for text that fits its reading in very many ways. **So keep the punctuation and line breaks in a long reading, or pass a sentence at a time.**
- 2,000 characters of 亜あ亜あ… read as ああああ… take up to 0.5 s and about 100 MB, or longer if words such as 亜亜 match throughout.
- A long reading with no punctuation can be like that even if it's right. 佐藤と山田と, repeated to 24,000 characters, takes 6 s and 2 GB. If it repeats a passage by mistake, 37,000 characters can take 2 GB.
- So can a long list of words with no kana, if the reading leaves out the breaks between them. It's usually as fast as a book if every run that the dictionary covers is read as it's listed. If even one in the phrase isn't, 2,000 words take about 1 s and 800 MB.

## What's proved
These hold for every phrase, reading, dictionary and learner, within the three limits below. Where they speak of fitting or dividing a reading, its extra spaces are ignored.

- No call panics or runs forever, though one can run out of memory. No rule relies on a check at run time.
- The readings of `align`'s segments, in order, spell the supplied reading byte for byte, and their texts spell the phrase.
- Extra spaces never change which characters are annotated, which kana each annotation has, or whether and why a call fails.
- Each run gets some of the reading. What lies between those parts matches the phrase's own kana, and any signs or marks that the reading repeats, letter for letter.
- If the dictionary divides a run's reading in exactly one way, each piece of that division is a segment. If there are several ways or none, the run is one segment.
- A division may use a listed word just where the run has its characters side by side, the reading has one of its readings there, allowing for sound changes, and smaller entries can't account for it.
- Unless you pass `:share`, kana get no annotation, and nor does a sign or a punctuation mark that the reading repeats.
- Unless you pass `:share`, no annotation covers a break.
- Every kanji that the learner doesn't know is annotated, and every annotation is over some kanji or sign that they don't know.
- A call fails with `:stray_character` just when the reading has one, and otherwise with `:mismatch` just when there's no way to fit the reading to the phrase. It never fails with `:ambiguous` if the phrase has only one run, or if you pass `:share`.
- `annotate` writes exactly `align`'s segments, without any extra spaces, and with `[text|reading]` for each that needs an annotation. It fails just as `align` does.
- `strip` doesn't refuse what `annotate` wrote, and gives back the phrase byte for byte.
- `Dictionary.add` never removes a reading, and adds none if it fails. If it takes an entry that has no kana, it adds just the readings that it's given, to just that character or word. It lists a mark only when it's given a reading for it.

The limits are:
- **The proofs take the letters and the sound changes as given.** Deciding which letters are kana, kanji, signs or breaks, and which sound changes are allowed, is only tested. That matters most for a full-size ケ. One that's taken for ヶ counts as a kanji and can be annotated, as in `[受ケ方|うけかた]`. One that's taken for the kana ends its run, which can give wrong readings, as in `[池|い]ケ[谷|のや]` for いけのや.
- **They say that the kana and breaks fit the reading, not that they're in the right place.** Where they fit in several, the choice is only tested.
- **With `:share`, they'd let any neighboring runs share one annotation,** along with the kana and breaks between them. That this happens just to an ambiguous stretch is only tested.

The claims on `align` and `annotate` are in furigana.stet and proved.stet, and `stet prove --list-claims -v` shows the definitions that they use. Your own `stet prove` repeats some of the package's proofs, which can take most of a minute the first time.

## What's only tested
- **What the letters are.** That's how a text is split, which letters are kana, kanji, signs, breaks or other punctuation, which marks the dictionary makes signs, which letters count as the same, which ッ also matches つ, what 々 repeats, and whether a ケ stands for ヶ. The tests go through the hiragana, katakana and half-width kana, the main blocks of kanji, and Unicode's symbols and punctuation.
- **Which sound changes are allowed.** It's only proved that an unchanged reading always is. The tests try every pair of hiragana as a change of a first sound, and every hiragana on each side of a doubling.
- **Which place is chosen when the phrase's kana or breaks fit in several.** It's the one that the dictionary supports best, which can be wrong if the right reading isn't listed. A long list is first tried by a faster search, which a test compares with the full one.
- **When a phrase of several runs is `:ambiguous`.** The proofs would allow that even if its kana fit in just one place.
- **Which entries are refused, and what one with kana lists.** That includes a word that's written with a full-size ケ.
- **That indenting a phrase changes no annotation and no refusal,** if it has no spaces inside its lines. It's only proved that its reading's spaces are still extra.
- That an annotated segment's reading never starts or ends with a space, and that the spaces are just the characters that match the ordinary one.
- That the order of entries makes no difference to where the kana are placed.
- Which character or stretch an error names, and the readings that a new dictionary has for ヵ and ヶ.

A model that lists every way of reading a small phrase is compared with `annotate`. Its phrases have kanji, kana, signs, spaces, breaks, listed and unlisted marks, 々, ヵ, ヶ, ケ and ッ, and its readings have extra spaces and every kind of sound change. Its dictionaries have words that overlap, words within words, and entries with kana. Real words are also joined into phrases whose right answers are known. Other tests have examples, and generated text with awkward characters. None has been run against a real dictionary, and the times and memory above are only measured.

## Working on the package
Start from `align` in furigana.stet, which calls each step in src/ in turn. NOTES.md has the rules that must always hold, and the finer ones that this page leaves out. To check a change, run `stet prove --thorough` and then `stet test --thorough --scripts`. The scripts run the example above and the largest inputs.
