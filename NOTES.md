# Notes

## Open questions about the spec
- **What if the phrase's own kana fit the reading in more than one place?** In 物の怪 (もののけ), either の could be the written one. Sharing an annotation would put it over a phonetic letter, and picking one could teach a wrong reading. So if the known readings don't settle it, the phrase is refused, and the error names the stretch. Everyday words such as 好き嫌い need a known reading for that reason. A caller who always wants an answer can ask for `:share`, which is an exception to rule 3.
- **Can a kanji with no known readings take what the others leave?** We say no, since that divides 今朝 (けさ) into け and さ. A run is divided only if the known readings account for all of it.
- **What if a ケ could be either the kana or ヶ?** Without known readings, 受ケ方 (うけかた) looks just like 池ケ谷 (いけがや). We take it for ヶ, as it nearly always is in modern text, and write `[受ケ方|うけかた]`. That never teaches a wrong reading, but it can put an annotation over a ケ that's really phonetic. The alternative is to refuse both as ambiguous.
- **Should a written ッ match つ, or カ match が?** We say no, since it would be a kana whose shape doesn't give its sound. So 四ッ谷 (よつや) and 三カ日 (さんがにち) are refused, and 三ッ沢小学校 comes out wrong, as `[三|みつざわしょうが]ッ[沢小学校|こう]`. The alternative is to treat them as we do ケ, and annotate them.
- **Which symbols are spoken?** Each one always is or never is. So ○月 (まるがつ) gives `○[月|まるがつ]`, and ジャン＝ジャック and ポケモン™ are refused if the reading has nothing for the symbol. The alternative is to let the caller say, through the dictionary.
- **May a reading repeat a digit or a mark in just some places?** We say no, so 1人で10個 can't be read as ひとりで10こ. Allowing it would make more phrases ambiguous.
- **Which brackets?** We write `[校|こう]`. With the more usual `校[こう]`, a learner who knows 学 would get `学校[こう]`, which doesn't show where the annotation starts.

## Rules that must always hold
1. The parts of the reading, in order, spell the reading that I gave, exactly.
2. Taking the annotations away gives me my phrase back, exactly.
3. Letters that are already phonetic get no annotation.
4. A run of kanji that divides several ways, or none, gets one shared annotation.
5. A run that divides just one way is divided, even if its sounds change inside the compound.
6. Every kanji that I don't know is annotated, and no annotation is over only kanji that I know.

## Other rules
- Hiragana, katakana and half-width kana match each other, and so do composed and decomposed forms. The output keeps each as it was given, so the plain text in 消しゴム stays ゴム even if the reading has ごむ.
- A long vowel has to be spelled as the phrase or the dictionary spells it: ー doesn't match う.
- A first sound isn't voiced at the start of the reading, or after punctuation that the reading has. A last sound becomes っ only before a k, s, t or p sound, and only if the known reading has two kana or more.
- Where the kana fit in several places, we prefer the place where the fewest runs start with a small kana, ん or ー that no known reading explains, and then the one where the known readings account for the most runs. Only a tie is ambiguous.
- Digits, letters of other scripts, ゝ, ゞ and spoken symbols such as %, ¥ and ㊙ are annotated like kanji, as in `[3月|さんがつ]`. They may be in the dictionary, and among what the learner knows.
- If the reading has one of those signs, or a punctuation mark, it has to repeat that character wherever the phrase has it. It then gets no annotation, as in `3[月|がつ]`.
- Punctuation that the reading leaves out doesn't end a run, so it can fall under a shared annotation, as in `[山田 太郎|やまだたろう]`.
- 々 has the readings of the kanji before it, and is known if that kanji is. A variant form of a kanji, made with a variation selector or a compatibility character, counts as that kanji.
- The small ヵ and ヶ count as kanji that are read か, が or こ.
- So does a ケ or ｹ that's after a kanji, a sign or hiragana and not before katakana, unless it's read け. It is if the known readings divide its run that way, or else if its place in the run's reading could have a け and none of those three. A learner knows it if what they know has ヶ, or such a ケ, as in 3ケ月.
