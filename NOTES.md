# Notes

## Open questions about the spec
- **What if the phrase's own kana fit the reading in more than one place?** In 物の怪 (もののけ), either の could be the written one. Sharing an annotation would put it over a phonetic letter, and picking one could teach a wrong reading. So if the known readings don't settle it, the phrase is refused, and the error names the stretch.
- **Can a kanji with no known readings take what the others leave?** We say no, since that divides 今朝 (けさ) into け and さ. A run is divided only if the known readings account for all of it.
- **Which brackets?** We write `[校|こう]`. With the more usual `校[こう]`, a learner who knows 学 would get `学校[こう]`, which doesn't show where the annotation starts.

## Rules that must always hold
1. The parts of the reading, in order, spell the reading that I gave, exactly.
2. Taking the annotations away gives me my phrase back, exactly.
3. Letters that are already phonetic get no annotation.
4. I'm never shown a guess: a run of kanji that divides several ways, or none, gets one shared annotation.
5. A run that divides just one way is divided, even if its sounds change inside the compound.
6. I get no annotation for kanji that I know, and I get one for every kanji that I don't.
