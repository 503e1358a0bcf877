# Reviews

## 2027-01-08, at 3db6a55
I found one bug. I called the package from a program that isn't committed, and tried:
- About 190 phrases by hand, with ケ, ヶ, ッ, 々, digits, marks, emoji, half-width kana, ties and spaces, and broken brackets for `strip`.
- 100,000 generated phrases, with shuffled dictionaries and half with spaced readings, against a new brute-force model. All agreed. They had no full-size ケ.
- 144,730 Unicode characters, each with and without spaces around it in the reading. The answers differed only where the character was itself a space.
- A varied book of 248,000 characters, with and without punctuation in its reading, and with 200,000 words loaded. It took under 0.4 s, and agreed with its sentences taken one at a time.

### Bug: a reading listed for ヶ doesn't count when a full-size ケ is judged
- **Input:** with 池 いけ, ヶ の and 谷 や listed, the surname 池ケ谷 read いけのや.
- **Right answer:** `[池|いけ][ケ|の][谷|や]`. NOTES.md says of a ケ, "If the known readings divide its run, they decide", and they divide this run in just one way (rule 5). The same dictionary gives `[池|いけ][ヶ|の][谷|や]` for 池ヶ谷, and with 一 いち it gives `[一|いち][ケ|の][谷|や]` for 一ケ谷.
- **What it did:** `[池|い]ケ[谷|のや]`, with no warning. Both readings are wrong, and neither is listed. Half-width 池ｹ谷 (ｲｹﾉﾔ) does the same.

### Gaps for the owner to decide
These follow README.md and NOTES.md, but could hurt a user.
1. **A ケ that's silent or read の takes the け of the kanji beside it.** With 池 いけ and 谷 たに, 池ケ谷 (いけたに) gives `[池|い]ケ[谷|たに]`. Listing 池ヶ谷 (いけのや) helps only if the rest of the run is listed too, so 池ケ谷駅 still gives `[池|い]ケ[谷駅|のやえき]`. Listing it as 池ケ谷 doesn't help, and lists 池 as い for every phrase.
2. **A particle spelled as it sounds can move a reading.** 私は花を見た read `わたしわ はなを みた` gives `[私|わたしわ]は[花|な]を[見|み]た`, even with all three kanji listed.
3. **A segment's reading can keep a space,** though the ticket asks for none. `align` gives 山田太郎 the reading `やまだ たろう`. This is the open question in NOTES.md.
4. **One space in the phrase turns spaced readings off,** even a paragraph's indent. 私は学校へ行く after a full-width space can't be read `わたしは がっこうへ いく`.
5. **A bullet or an emoji that counts as a sign can't be silent.** ①山田 (やまだ) gives `[①山田|やまだ]`, even if 山 and 田 are listed and the learner knows both. ①これは本 (これはほん) is refused.
6. **A ケ that's the kana doesn't always help to place others.** With no dictionary, 負ケの物語 (まけのものがたり) is refused as ambiguous, though 負けの物語 isn't.
7. **A correct reading can need quadratic memory too,** if it has no punctuation. 佐藤と山田と repeated to 24,000 characters took 6 s and 2.2 GB, with both names listed. README.md's examples of that limit are only artificial or mistaken text.
