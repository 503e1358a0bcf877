# Notes

## Rules that must always hold
1. The parts of the reading, in order, spell the reading that I gave, exactly.
2. Taking the annotations away gives me my phrase back, exactly.
3. Letters that are already phonetic get no annotation, unless I ask to share an ambiguous stretch.
4. A run of kanji that divides several ways, or none, gets one shared annotation.
5. A run that divides just one way is divided, even if its sounds change inside the compound.
6. Every kanji that I don't know is annotated, and no annotation is over only kanji that I know.
7. A listed word is a piece only where the phrase has that word, my reading has one of its readings there, allowing for sound changes, and smaller entries can't account for it.
8. If my phrase has no spaces inside its lines, putting some in its reading never changes which characters are annotated, which kana each annotation has, or whether I'm refused.
9. Unless I ask to share, no annotation covers a line break, or one of 。！？「」『』 that I haven't listed.
10. If my phrase has no spaces inside its lines, indenting it never changes which kanji and signs are annotated, which kana each annotation has, or whether I'm refused.

## Other rules
- Hiragana, katakana and half-width kana match each other, and so do composed and decomposed forms. The output keeps each as it was given, so the plain text in 消しゴム stays ゴム even if the reading has ごむ.
- A space is U+0020, U+3000 or another that counts as the same: U+00A0, U+2000 to U+200A, U+202F and U+205F. A tab, a line break and a zero-width space aren't spaces.
- A space is inside a line if that line has something other than spaces both before and after it. So one that follows a tab is. A combining mark after an indent is a letter of its own, as it is at the start of a line.
- A phrase with a space inside a line has all of its spaces repeated, indents included, or none.
- If the phrase has no space inside a line, the reading's spaces are taken out before anything else is done. So they don't place kana, divide a run or stop a sound from changing, and `ｶ ﾞ` is still ｶﾞ. An error is just the one that the reading gets without them, so an ambiguous stretch is named without its spaces.
- That holds even after a character that joins whatever follows it, such as the Arabic number sign U+0600. It joins the letter after the space, as rule 8 needs.
- Such a space is in a plain segment, whose text may be empty, unless it's in the middle of one piece's or one shared annotation's reading, where rule 1 keeps it. Brackets never have it.
- A ッ or ｯ directly after a kanji or a sign matches つ as well as っ, each one on its own. It's still phonetic, and is placed like any other kana, with neither sound preferred. Any other ッ, and every hiragana っ, matches only っ.
- A written カ doesn't match が, so 三カ日 can't be read as さんがにち.
- A long vowel has to be spelled as the phrase or the dictionary spells it: ー doesn't match う.
- A first sound isn't voiced at the start of the reading, or after punctuation that the reading repeats. A last sound becomes っ only before a k, s, t or p sound, and only if the known reading has two kana or more.
- Where the kana fit in several places, we prefer the place where the fewest runs start with a small kana, ん or ー that no known reading explains, and then the one where the known readings of kanji and words account for the most runs. Only a tie is ambiguous.
- Kana that fit in several places equally well are never placed by a guess. The phrase is refused, and the error names the stretch. `:share` is the caller's exception to rules 3 and 9.
- A kanji with no known readings doesn't take what the others leave, since that would divide 今朝 (けさ) into け and さ. Nor does it take what a word or a mark leaves, so with only 〜 listed we give `3[月〜|がつから]5[月|がつ]`. A run is divided only if the known readings account for all of it.
- A word is two or more kanji or signs, and the dictionary takes it as it takes a kanji. Readings add up, and the order of entries never matters.
- An entry with kana is fitted to each reading as that phrase would be with no dictionary, and each of its runs is listed with its part. Those then apply whatever kana are beside them.
- An entry is refused, and adds nothing, if it's empty or all kana, if it has several characters and one is white space or a mark (listed or not), or if a reading isn't kana, doesn't fit it or is ambiguous.
- A piece of a division is a kanji, a sign or a listed word, and is one segment. A word isn't a piece where smaller entries account for the same characters and sounds, so it never adds a second way to divide them.
- A word matches only characters that stand side by side in one run, with no punctuation or space between them. Characters that count as the same on their own do so in a word.
- A word's first and last sounds may change as a kanji's do, and its inner sounds may not. A じゅう that ends a word's reading may become じゅっ or じっ. For a single character, じゅう has to be the whole reading.
- A word's annotation stays until the learner knows every kanji and sign in it. Each piece beside it is judged on its own.
- The brackets are `[校|こう]`, which shows where an annotation starts.
- Digits, letters of other scripts, ゝ, ゞ and spoken symbols such as %, ¥ and ㊙ are annotated like kanji, as in `[3月|さんがつ]`. They may be in the dictionary, and among what the learner knows.
- A letter, digit, kana or kanji that's raised, lowered, circled or squared, or a Roman numeral, is a sign of its own, and never counts as the plain one. The circle or square may be a combining mark (U+20DD, U+20DE). But ⁺ counts as +, and a letter in another typeface, such as ℓ, as that letter. ❶, 🅐 and ⁻ are punctuation.
- A keycap, such as 1️⃣, is its digit in emoji style.
- The dictionary takes readings for any one symbol or punctuation mark. It refuses kana, white space, and control, format and nonspacing characters that stand alone.
- A mark with at least one reading there is a sign, just as % is. A mark with none stays punctuation. So does one that the reading repeats, listed or not, so a ッ after it matches only っ.
- An entry covers its mark in either width, and as text or as an emoji. Each flag or other emoji of several characters needs its own entry to be spoken. In all else, those that start with the same character count as one letter, so they share their readings, and a learner who knows one knows the others.
- ™ and ℠ are punctuation, as ® is.
- ＝ is always a sign, so ジャン＝ジャック is refused if the reading has nothing for it.
- A reading repeats a sign or a punctuation mark wherever the phrase has it, or nowhere, so 1人で10個 can't be read as ひとりで10こ. What it repeats gets no annotation, as in `3[月|がつ]`.
- A line break is LF, CR, CR LF (even with spaces between the two), a vertical tab, a form feed, U+0085, U+2028 or U+2029. It ends a run even if the reading leaves it out, and so does an unlisted 。！？「」『』 in any width or in its vertical form. The run on each side needs a kana, and the reading is divided there as kana are placed.
- Other punctuation that the reading leaves out doesn't end a run, even ． or ‼, so it can fall under a shared annotation, as in `[山田 太郎|やまだたろう]`.
- 々 has the readings of the kanji before it, and is known if that kanji is. A variant form of a kanji, made with a variation selector or a compatibility character, counts as that kanji.
- The small ヵ and ヶ count as kanji that are read か, が or こ.
- So does a ケ or ｹ that's after a kanji, a sign or hiragana and not before katakana, unless it's read け. If the known readings divide its run, they decide, and all that's listed for ヶ counts. It's then the kana just if its own piece is read け, so a ケ in a piece that's a word is ヶ. Otherwise it's guessed, as README.md says. A learner knows it if what they know has ヶ, or such a ケ, as in 3ケ月. What they know is read without the dictionary, so the ケ of ○ケ月 doesn't count.
- In that guess, a ケ that starts its run can only stand on the first kana, and one that ends it on the last. Punctuation breaks a stretch of signs, so 1,000 is left two kana. An ambiguous stretch is judged as if it were one run, and nothing is left for its written kana. If no kana remains for the ケ, it's ヶ.
- A listed word with ヶ claims a ケ that could be read け, if the word is a piece of its run. So with 竹ヶ鼻 (たけはな) listed, 竹ケ鼻 gives `[竹ケ鼻|たけはな]`, where it otherwise gives `[竹|た]ケ[鼻|はな]`.
- A ケ before katakana is always the kana, so 8ケマッチ (はっこまっち) is refused.
- A ケ that could be either letter is taken for ヶ, so with no dictionary 受ケ方 gives `[受ケ方|うけかた]`.
