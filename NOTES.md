# Notes

## Open questions about the spec
- **Should a mark's reading divide a run whose kanji has no known readings?** The ticket's case 5 lists only 〜 (から), and expects `3[月|がつ][〜|から]5[月|がつ]`. That needs 月 to take what 〜 leaves, against rule 4, the ticket's own rule on such kanji, and its case 6. We keep the rule, and give `3[月〜|がつから]5[月|がつ]`. With 月 (がつ) listed too, the answer is the ticket's.
- **Can a ケ stand for ヶ when a word in katakana follows it?** We say no, so that 紙ケース keeps its kana. But 8ケマッチ (はっこまっち) is then refused.

## Rules that must always hold
1. The parts of the reading, in order, spell the reading that I gave, exactly.
2. Taking the annotations away gives me my phrase back, exactly.
3. Letters that are already phonetic get no annotation, unless I ask to share an ambiguous stretch.
4. A run of kanji that divides several ways, or none, gets one shared annotation.
5. A run that divides just one way is divided, even if its sounds change inside the compound.
6. Every kanji that I don't know is annotated, and no annotation is over only kanji that I know.

## Other rules
- Hiragana, katakana and half-width kana match each other, and so do composed and decomposed forms. The output keeps each as it was given, so the plain text in 消しゴム stays ゴム even if the reading has ごむ.
- A ッ or ｯ directly after a kanji or a sign matches つ as well as っ, each one on its own. It's still phonetic, and is placed like any other kana, with neither sound preferred. Any other ッ, and every hiragana っ, matches only っ.
- A written カ doesn't match が, so 三カ日 can't be read as さんがにち.
- A long vowel has to be spelled as the phrase or the dictionary spells it: ー doesn't match う.
- A first sound isn't voiced at the start of the reading, or after punctuation that the reading has. A last sound becomes っ only before a k, s, t or p sound, and only if the known reading has two kana or more.
- Where the kana fit in several places, we prefer the place where the fewest runs start with a small kana, ん or ー that no known reading explains, and then the one where the known readings account for the most runs. Only a tie is ambiguous.
- Kana that fit in several places equally well are never placed by a guess. The phrase is refused, and the error names the stretch. `:share` is the caller's exception to rule 3.
- A kanji with no known readings doesn't take what the others leave, since that would divide 今朝 (けさ) into け and さ. A run is divided only if the known readings account for all of it.
- The brackets are `[校|こう]`, which shows where an annotation starts.
- Digits, letters of other scripts, ゝ, ゞ and spoken symbols such as %, ¥ and ㊙ are annotated like kanji, as in `[3月|さんがつ]`. They may be in the dictionary, and among what the learner knows.
- The dictionary takes readings for any one symbol or punctuation mark. It refuses kana, white space, and control, format and nonspacing characters that stand alone.
- A mark with at least one reading there is a sign, just as % is. A mark with none stays punctuation. So does one that the reading repeats, listed or not, so a ッ after it matches only っ.
- An entry covers its mark in either width, and as text or as an emoji. Each flag or other emoji of several characters needs its own entry to be spoken. In all else, those that start with the same character count as one letter, so they share their readings, and a learner who knows one knows the others.
- ™ and ℠ are punctuation, as ® is.
- ＝ is always a sign, so ジャン＝ジャック is refused if the reading has nothing for it.
- A reading repeats a sign or a punctuation mark wherever the phrase has it, or nowhere, so 1人で10個 can't be read as ひとりで10こ. What it repeats gets no annotation, as in `3[月|がつ]`.
- Punctuation that the reading leaves out doesn't end a run, so it can fall under a shared annotation, as in `[山田 太郎|やまだたろう]`.
- 々 has the readings of the kanji before it, and is known if that kanji is. A variant form of a kanji, made with a variation selector or a compatibility character, counts as that kanji.
- The small ヵ and ヶ count as kanji that are read か, が or こ.
- So does a ケ or ｹ that's after a kanji, a sign or hiragana and not before katakana, unless it's read け. It is if the known readings divide its run that way, or else if its place in the run's reading could have a け and none of those three. A learner knows it if what they know has ヶ, or such a ケ, as in 3ケ月. What they know is read without the dictionary, so the ケ of ○ケ月 doesn't count.
- A ケ that could be either letter is taken for ヶ, so with no dictionary 受ケ方 gives `[受ケ方|うけかた]`.
