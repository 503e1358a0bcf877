# Reviews

## 2027-01-08, at 3db6a55
I found one bug. I called the package from a program that isn't committed, and tried:
- About 190 phrases by hand, with ケ, ヶ, ッ, 々, digits, marks, emoji, half-width kana, ties and spaces, and broken brackets for `strip`.
- 100,000 generated phrases, with shuffled dictionaries and half with spaced readings, against a new brute-force model. All agreed. They had no full-size ケ.
- 144,730 Unicode characters, each with and without spaces around it in the reading. The answers differed only where the character was itself a space.
- A varied book of 248,000 characters, with and without punctuation in its reading, and with 200,000 words loaded. It took under 0.4 s, and agreed with its sentences taken one at a time.

### Bug: a reading listed for ヶ doesn't count when a full-size ケ is judged
- **Input:** with 池 いけ, ヶ の and 谷 や listed, the surname 池ケ谷 read いけのや.
- **Right answer:** `[池|いけ][ケ|の][谷|や]`. NOTES.md says of a ケ, "If the known readings divide its run, they decide", and they divide this run in just one way (rule 5). The same dictionary gives `[池|いけ][ヶ|の][谷|や]` for 池ヶ谷, and with 一 いち it gives `[一|いち][ケ|の][谷|や]` for 一ケ谷.
- **What it did:** `[池|い]ケ[谷|のや]`, with no warning. Both readings are wrong, and neither is listed. Half-width 池ｹ谷 (ｲｹﾉﾔ) does the same.

### Gaps for the owner to decide
These follow README.md and NOTES.md, but could hurt a user.
1. **A ケ that's silent or read の takes the け of the kanji beside it.** With 池 いけ and 谷 たに, 池ケ谷 (いけたに) gives `[池|い]ケ[谷|たに]`. Listing 池ヶ谷 (いけのや) helps only if the rest of the run is listed too, so 池ケ谷駅 still gives `[池|い]ケ[谷駅|のやえき]`. Listing it as 池ケ谷 doesn't help, and lists 池 as い for every phrase.
2. **A particle spelled as it sounds can move a reading.** 私は花を見た read `わたしわ はなを みた` gives `[私|わたしわ]は[花|な]を[見|み]た`, even with all three kanji listed.
3. **A segment's reading can keep a space,** though the ticket asks for none. `align` gives 山田太郎 the reading `やまだ たろう`. This is the open question in NOTES.md.
4. **One space in the phrase turns spaced readings off,** even a paragraph's indent. 私は学校へ行く after a full-width space can't be read `わたしは がっこうへ いく`.
5. **A bullet or an emoji that counts as a sign can't be silent.** ①山田 (やまだ) gives `[①山田|やまだ]`, even if 山 and 田 are listed and the learner knows both. ①これは本 (これはほん) is refused.
6. **A ケ that's the kana doesn't always help to place others.** With no dictionary, 負ケの物語 (まけのものがたり) is refused as ambiguous, though 負けの物語 isn't.
7. **A correct reading can need quadratic memory too,** if it has no punctuation. 佐藤と山田と repeated to 24,000 characters took 6 s and 2.2 GB, with both names listed. README.md's examples of that limit are only artificial or mistaken text.

## 2027-01-08, second review, at 28cf17d
I found two more bugs. The code hasn't changed since the review above, so its bug and gaps still stand. From programs that aren't committed, I tried:
- About 100 phrases by hand, with a ケ deep inside a run, characters that stand for others (㋐, ², ①, Ⅹ, ㊙), 々々, ー as a dash, faces such as (^ω^), line breaks and byte order marks.
- 60,000 phrases built from real words with known answers, each spelled five ways: plainly, with ケ for ヶ, with ケ for け, in katakana, and decomposed. With every reading listed, all were right. I repeated the first four spellings with no dictionary, with just its single kanji, and with a random half of it. Only the half gave wrong readings (gap 1 below).
- A book of 379,000 characters with CR LF, in three of those spellings, a run of 200,000 digits, a run with 80,000 ケ, 100,000 combining marks on one kanji, and 20,000 readings for one kanji. Each took under 0.5 s.
- A dictionary that's a constant, one that's copied and then changed, one that refused an entry, and one that 1,000 tasks share. All gave the right answers.

### Bug 1: a ケ inside a run is judged by sounds that belong to the kanji before it
NOTES.md says that where known readings don't divide the run, a ケ is "read け if its place in the run's reading could have a け and none of" か, が and こ. A ケ that follows two kanji can't be the reading's second kana, unless those two share a single kana. But that kana decides it, in both directions.

| Input, with no dictionary | Right answer | What it did, with no warning |
|-|-|-|
| 池田ケ谷 (a made-up name) read いけだのや | `[池田ケ谷\|いけだのや]`, as 山田ケ谷 (やまだのや) gets one annotation. The ケ could only be だ or の. | `[池田\|い]ケ[谷\|だのや]`. Both readings are wrong. It's the same with 池田 いけだ and 谷 や listed. |
| 出掛ケ先 read でかけさき | `[出掛\|でか]ケ[先\|さき]`, as 出掛ケ gives `[出掛\|でか]ケ`. The ケ could only be け or さ, so it's the kana, and gets no annotation (rule 3). | `[出掛ケ先\|でかけさき]`, even with 出 で and 掛 か listed, and even if the learner knows all three kanji. |

仕掛ケ人 (しかけにん) and 仕掛ケ花火 (しかけはなび) go wrong as 出掛ケ先 does, though 仕分ケ人 (しわけにん) is right. The model in tests/model.tests judges a ケ as the program does, so it can't catch this.

### Bug 2: a correct reading is refused if the phrase has both 2 and ²
- **Input:** 20m²の部屋 read 20へいほうめーとるのへや, with no dictionary.
- **Right answer:** `20[m²|へいほうめーとる]の[部屋|へや]`. README.md lets a reading repeat a digit wherever the phrase has it, and neither it nor NOTES.md says that ² is the digit 2. 30m²の部屋 and 20㎡の部屋 are both annotated in that way.
- **What it did:** it failed with `:mismatch`. So does CO₂を25%減らす (しーおーつーを25%へらす), though it works with 30%, and ①1人で行く (①ひとりでいく), though it works with ②.

### More gaps for the owner to decide
These follow README.md and NOTES.md or look deliberate, but could hurt a user.
1. **Part of a dictionary can be worse than none.** With only 話 はなし listed, 話し仕事 (はなししごと) gives `[話|はなし]し[仕事|ごと]`, with no warning. With half the dictionary, 14 of the 60,000 plain phrases got a wrong reading. With no dictionary none did, though 5,124 were refused as ambiguous.
2. **A list label such as ㋐ counts as the kana inside it.** ㋐赤㋑石 (あかいし) gives `㋐[赤|か]㋑[石|し]`, even with both kanji listed. ㋐山 (やま) is refused, and so is an entry for ㋐. Only a comment in tests/marks.tests says so, while NOTES.md says that the dictionary takes "any one symbol".
3. **A learner who knows ㊙ or ㊗ is taken to know 秘 or 祝, and the other way round.** One who knows 秘 gets no help with ㊙ (まるひ).
4. **One mark can't have two uses in a phrase.** 今日は，1,000円です (きょうは，せんえんです) is refused, since the reading keeps the sentence's comma and not the number's. So is 3.5倍です． (さんてんごばいです．). README.md advises keeping the punctuation in a long reading, where one such number refuses it all.
5. **A line break that the reading leaves out doesn't end a run.** One annotation can then cover the end of one line and the start of the next.
6. **An entry for 々 is taken, but isn't used after a kanji.** With 酒 し, 々 す and 井 い, 酒々井 (しすい) isn't divided. And 々々 repeats one kanji twice, never a pair, so with 部 ぶ and 分 ぶ or ぶん, a learner who knows only 分 gets `[部|ぶ]分々々` for ぶぶんぶぶん.
7. **A reading can't repeat 〇 (U+3007), which is often typed for a blank.** 〇〇さん read 〇〇さん is refused, though it works with ○ (U+25CB).
