# Notes

## Rules that must always hold
1. The parts of the reading, in order, spell the reading that I gave, exactly.
2. Taking the annotations away gives me my phrase back, exactly.
3. Letters that are already phonetic get no annotation, unless I ask to share an ambiguous stretch.
4. A run of kanji that divides several ways, or none, gets one shared annotation.
5. A run that divides just one way is divided, even if its sounds change inside the compound.
6. Every kanji that I don't know is annotated, and no annotation is over only kanji that I know.
7. A listed word is a piece only where the phrase has that word, my reading has one of its readings there, allowing for sound changes, and smaller entries can't account for it.
8. If my phrase has no spaces inside its lines, putting some in its reading never changes which characters are annotated, which kana each annotation has, or whether I'm refused.
9. Unless I ask to share, no annotation covers a line break, or one of 。！？「」『』 that I haven't listed.
10. If my phrase has no spaces inside its lines, indenting it never changes which kanji and signs are annotated, which kana each annotation has, or whether I'm refused.

## Other rules
These add to README.md, and use its terms.

### Letters
- Hiragana, katakana and half-width kana match each other, and so do composed and decomposed forms. The output keeps each as it was given, so the plain text in 消しゴム stays ゴム even if the reading has ごむ.
- A long vowel has to be spelled as the phrase or the dictionary spells it, so ー doesn't match う. Nor does a written カ match が, so 三カ日 can't be read as さんがにち.
- Each ッ that may be read つ or っ is placed on its own, like any other kana, with neither sound preferred. Any other ッ, and every hiragana っ, matches only っ.
- A variant form of a kanji, made with a variation selector or a compatibility character, counts as that kanji. Characters that count as the same on their own do so in a word.

### Placing and dividing
- Where the kana fit in several places, we prefer the place where the fewest runs start with a small kana, ん or ー that no known reading explains, and then the one where the known readings account for the most runs.
- A kanji with no known readings doesn't take what other kanji, words or marks leave, since that would divide 今朝 (けさ) into け and さ. So with only 〜 listed we give `3[月〜|がつから]5[月|がつ]`.
- A first sound isn't voiced at the start of the reading, or after punctuation that the reading repeats. A last sound becomes っ only before a k, s, t or p sound, and only if the known reading has two kana or more. A word's inner sounds never change.

### Signs and marks
- ゝ, ゞ, ¥ and ＝ are signs, so ジャン＝ジャック is refused if the reading has nothing for its ＝. ℠, ®, ❶, 🅐 and ⁻ are marks.
- Any letter, digit, kana or kanji that's raised, lowered, circled or squared is a sign of its own, and so is a Roman numeral. The circle or square may be a combining one (U+20DD, U+20DE). But ⁺ counts as +, and a letter in another typeface, such as ℓ, as that letter.
- A keycap is its digit in emoji style, so 1️⃣ counts as 1, and 1️⃣1人 can't be read `1️⃣ひとり`.
- The dictionary takes any one mark, except white space and a control, format or nonspacing character that stands alone. The entry covers its mark in either width, and as text or as an emoji.
- Each flag or other emoji of several characters needs its own entry to be spoken. In all else, those that start with the same character count as one letter, so they share their readings, and a learner who knows one knows the others.
- A listed mark that the reading repeats stays punctuation, so a ッ after it matches only っ.

### Spaces and breaks
- A space is U+0020, U+00A0, U+2000 to U+200A, U+202F, U+205F or U+3000, so a zero-width space isn't one. It's inside a line if that line has something other than spaces both before and after it, even a tab. A combining mark after an indent is a letter of its own, as it is at the start of a line.
- Extra spaces are taken out before anything else is done. So `ｶ ﾞ` is still ｶﾞ, a character that joins what follows it, such as U+0600, joins the letter after the space, and an ambiguous stretch is named without its spaces. One at either end of an annotation goes in a plain segment.
- A line break is LF, CR, CR LF (even with spaces between the two), a vertical tab, a form feed, U+0085, U+2028 or U+2029. The vertical forms of 。！？「」『』 are breaks too, but ． and ‼ aren't.

### The full-size ケ
- A ケ or ｹ can stand for ヶ only after a kanji, a sign or hiragana.
- Where the dictionary divides its run, it's the kana just if its own piece is read け. In a piece that's a word, it's ヶ. So with 竹ヶ鼻 (たけはな) listed, 竹ケ鼻 gives `[竹ケ鼻|たけはな]`, where it otherwise gives `[竹|た]ケ[鼻|はな]`.
- Where it's guessed, one that starts its run can only stand on the first kana, and one that ends it on the last. Punctuation splits a stretch of signs, so 1,000 is left two kana. An ambiguous stretch is judged as if it were one run, and nothing is left for its written kana. If no kana remains for the ケ, it's ヶ.
- A learner knows it if what they know has ヶ, or a ケ that could stand for one, as in 3ケ月. What they know is read without the dictionary, so the ケ of ○ケ月 doesn't count.
