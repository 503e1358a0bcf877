import ./tests/helpers { dictionary_of, plain, ruby, with_common_kanji }

test align {
  "", ""                 => []
  "すし", "すし"         => [plain("すし", "すし")]
  "食べ物", "たべもの"   => [ruby("食", "た"), plain("べ", "べ"), ruby("物", "もの")]
  "お弁当", "おべんとう" => [plain("お", "お"), ruby("弁当", "べんとう")]
}

test "both sides keep the script that they were given in" {
  expect align("消しゴム", "けしごむ") == [ruby("消", "け"), plain("しゴム", "しごむ")]
  expect align("食べる", "タベル") == [ruby("食", "タ"), plain("べる", "ベル")]
}

test "the reading may repeat the punctuation or leave it out" {
  expect align("雨。", "あめ。") == [ruby("雨", "あめ"), plain("。", "。")]
  expect align("雨。", "あめ") == [ruby("雨", "あめ"), plain("。", "")]
}

test "a reading that isn't the phrase's is refused" {
  expect align("食べる", "のむ") fails :mismatch
  expect align("がっこう", "学校") fails :stray_character("学")
}

test "kana that fit in several places are refused, and the stretch is named" {
  expect align("森の中に物の怪", "もりのなかにもののけ") fails :ambiguous(Stretch {
    text: "物の怪",
    reading: "もののけ",
  })
}

test "each error explains itself" {
  expect "{AlignError.mismatch}" == "the reading doesn't fit the phrase"
  expect "{AlignError.stray_character("g")}" == `the reading has "g", where kana were expected`
  expect "{AlignError.ambiguous(Stretch { text: "物の怪", reading: "もののけ" })}"
    == "the kana in 物の怪 fit もののけ in several ways"
}

test annotate {
  "食べ物", "たべもの"                 => "[食|た]べ[物|もの]"
  "今日は、晴れ。", "きょうは、はれ。" => "[今日|きょう]は、[晴|は]れ。"
  "今日は、晴れ。", "きょうははれ"     => "[今日|きょう]は、[晴|は]れ。"
  "山田 太郎", "やまだたろう"          => "[山田 太郎|やまだたろう]"
  "Tシャツ", "ティーシャツ"            => "[T|ティー]シャツ"
  "3月", "さんがつ"                    => "[3月|さんがつ]"
  "３月", "3がつ"                      => "３[月|がつ]"
  "一ヶ月", "いっかげつ"               => "[一ヶ月|いっかげつ]"
  "いすゞ", "いすず"                   => "いす[ゞ|ず]"
  "消しｺﾞﾑ", "けしごむ"                => "[消|け]しｺﾞﾑ"
  "泳き\u{3099}", "およぎ"             => "[泳|およ]き\u{3099}"
  "葛\u{e0100}の", "くずの"            => "[葛\u{e0100}|くず]の"
}

test "a phrase's own brackets survive" {
  annotated = annotate(`[山|やま]\`, "やまやま")
  expect annotated == `\[[山|やま]\|やま\]\\`
  expect strip(annotated) == `[山|やま]\`
}

test "known readings divide a run" {
  expect with_common_kanji("お弁当", "おべんとう") == "お[弁|べん][当|とう]"
  expect with_common_kanji("弁当", "ﾍﾞﾝﾄｳ") == "[弁|ﾍﾞﾝ][当|ﾄｳ]"
  expect with_common_kanji("山々", "やまやま") == "[山|やま][々|やま]"
  expect with_common_kanji("霞ヶ関", "かすみがせき") == "[霞|かすみ][ヶ|が][関|せき]"
  expect with_common_kanji("葛\u{e0100}粉", "くずこ") == "[葛\u{e0100}|くず][粉|こ]"
  expect with_common_kanji("山・太郎", "やまたろう") == "[山|やま]・[太|た][郎|ろう]"
}

test "a run that can't be divided shares one annotation, and its neighbors needn't" {
  expect with_common_kanji("今日の弁当", "きょうのべんとう") == "[今日|きょう]の[弁|べん][当|とう]"
}

test "sounds may change inside a compound" {
  expect with_common_kanji("学校", "がっこう") == "[学|がっ][校|こう]"
  expect with_common_kanji("人々", "ひとびと") == "[人|ひと][々|びと]"
  expect with_common_kanji("出発", "しゅっぱつ") == "[出|しゅっ][発|ぱつ]"
  expect with_common_kanji("反応", "はんのう") == "[反|はん][応|のう]"
  expect with_common_kanji("一ヶ月", "いっかげつ") == "[一|いっ][ヶ|か][月|げつ]"
}

test "known readings settle where the kana stand" {
  expect annotate("好き嫌い", "すききらい") fails :ambiguous(_)
  expect annotate("好き嫌い", "すききらい", dictionary_of("嫌 きら いや")) == "[好|す]き[嫌|きら]い"
}

test "part of a dictionary can put the kana in the wrong place, and the rest of it corrects that" {
  (phrase, reading) = ("話し仕事", "はなししごと")
  expect annotate(phrase, reading) fails :ambiguous(Stretch { text: phrase, reading })

  // This is wrong, and the README gives it as a limit.
  expect annotate(phrase, reading, dictionary_of("話 はなし")) == "[話|はなし]し[仕事|ごと]"
  expect annotate(phrase, reading, dictionary_of("話 はなし はな, 仕 し, 事 こと"))
    == "[話|はな]し[仕|し][事|ごと]"
}

test "a long vowel has to be spelled as the dictionary or the phrase spells it" {
  dictionary = dictionary_of("東 とう, 京 きょう")
  expect annotate("東京", "トウキョウ", dictionary) == "[東|トウ][京|キョウ]"
  expect annotate("東京", "トーキョー", dictionary) == "[東京|トーキョー]"
  expect annotate("コーヒー", "こうひい") fails :mismatch
}

test "a kanji that the learner knows gets no annotation" {
  expect with_common_kanji("学校", "がっこう", "学") == "学[校|こう]"
  expect with_common_kanji("学校", "がっこう", "校学") == "学校"
  expect with_common_kanji("人々", "ひとびと", "人") == "人々"
  expect with_common_kanji("葛\u{e0100}粉", "くずこ", "葛") == "葛\u{e0100}[粉|こ]"
}

test "a shared annotation stays until the learner knows all that's under it" {
  expect with_common_kanji("今日", "きょう", "日") == "[今日|きょう]"
  expect with_common_kanji("今日", "きょう", "今日") == "今日"
  expect with_common_kanji("3月", "さんがつ", "月") == "[3月|さんがつ]"
  expect with_common_kanji("３月", "さんがつ", "月0123456789") == "３月"
}

test "a known kanji's segment still has its reading" {
  expect align("山の", "やまの", known: KnownKanji("山"))
    == [plain("山", "やま"), plain("の", "の")]
}

test "on request, an ambiguous stretch shares one annotation" {
  expect annotate("森の中に物の怪", "もりのなかにもののけ", if_ambiguous: :share)
    == "[森|もり]の[中|なか]に[物の怪|もののけ]"
  expect annotate("物の怪", "もののけ", known: KnownKanji("物怪"), if_ambiguous: :share) == "物の怪"
  expect annotate("食べる", "のむ", if_ambiguous: :share) fails :mismatch
}

test "a full-size ケ stands for ヶ if it isn't read as け" {
  expect with_common_kanji("霞ケ関", "かすみがせき") == "[霞|かすみ][ケ|が][関|せき]"
  expect annotate("3ケ月", "さんかげつ") == "[3ケ月|さんかげつ]"
  expect annotate("負ケ戦", "まけいくさ") == "[負|ま]ケ[戦|いくさ]"
  expect annotate("負け戦", "かちいくさ") fails :mismatch
  expect annotate("紙ケース", "かみこーす") fails :mismatch
}

test "々 repeats a full-size ケ as it does a small one" {
  counter = each("ヶ", "ケ")
  expect with_common_kanji("山{counter}々", "やまがが") == "[山|やま][{counter}|が][々|が]"
}

test "a kanji can't be its own reading, even behind a mark that makes it look like a sign" {
  expect annotate("山", "山\u{e33}") fails :mismatch
}

test "a learner knows a full-size ケ if they know a word that has it for ヶ" {
  expect with_common_kanji("霞ケ関", "かすみがせき", each("一ヶ月", "一ケ月"))
    == "[霞|かすみ]ケ[関|せき]"
  expect with_common_kanji("霞ケ関", "かすみがせき", "紙ケース") == "[霞|かすみ][ケ|が][関|せき]"
}

test "a け elsewhere in the reading isn't taken for a ケ that stands for ヶ" {
  ke = each("ケ", "ｹ")
  expect annotate("茅{ke}崎警察署", "ちがさきけいさつしょ")
    == "[茅{ke}崎警察署|ちがさきけいさつしょ]"
  expect annotate("八{ke}岳", "やつがたけ") == "[八{ke}岳|やつがたけ]"
  expect annotate("3{ke}月だけ", "さんかげつだけ") == "[3{ke}月|さんかげつ]だけ"
  expect with_common_kanji("霞{ke}関の負{ke}戦", "かすみがせきのまけいくさ")
    == "[霞|かすみ][{ke}|が][関|せき]の[負|ま]{ke}[戦|いくさ]"
}

test "a ケ that could be either letter shares its run's annotation, unless known readings settle it" {
  expect annotate("受ケ方", "うけかた") == "[受ケ方|うけかた]"
  expect annotate("池ケ谷", "いけがや") == "[池ケ谷|いけがや]"
  expect annotate("出掛ケ", "でかけ") == "[出掛|でか]ケ"

  dictionary = dictionary_of("受 う, 方 かた, 池 いけ, 谷 や")
  expect annotate("受ケ方", "うけかた", dictionary) == "[受|う]ケ[方|かた]"
  expect annotate("池ケ谷", "いけがや", dictionary) == "[池|いけ][ケ|が][谷|や]"
}

test "a ケ inside a run isn't judged by the sounds of the kanji around it" {
  dictionary = dictionary_of(each("", "池田 いけだ, 谷 や"))
  expect annotate("池田ケ谷", "いけだのや", dictionary) == "[池田ケ谷|いけだのや]"
  expect annotate("出掛ケ先", "でかけさき") == "[出掛|でか]ケ[先|さき]"
  expect annotate("仕掛ケ花火", "しかけはなび") == "[仕掛|しか]ケ[花火|はなび]"
}

test "a kanji or a stretch of signs may have just one kana, so the rest could be the ケ's" {
  expect annotate("1000ケ受付", "せんこうけつけ") == "[1000ケ受付|せんこうけつけ]"

  // This guess is wrong, which is why the README says to write ヶ here.
  expect annotate("池ケ谷", "いけのや") == "[池|い]ケ[谷|のや]"
}

test "a ケ that isn't known to be the kana doesn't help to place other kana" {
  expect annotate("負ケの物語", "まけのものがたり") fails :ambiguous(_)
  expect annotate("負けの物語", "まけのものがたり") == "[負|ま]けの[物語|ものがたり]"
}

test "a reading that's listed for ヶ counts for a full-size ケ" {
  dictionary = dictionary_of("池 いけ, ヶ の, 谷 や")
  expect annotate("池ケ谷", "いけのや", dictionary) == "[池|いけ][ケ|の][谷|や]"
  expect annotate("池ｹ谷", "ｲｹﾉﾔ", dictionary) == "[池|ｲｹ][ｹ|ﾉ][谷|ﾔ]"
}

test "a ケ is the kana if its own piece is read け, and not if that only has a け in it" {
  dictionary = dictionary_of("負 ま, 戦 いくさ, ヶ の け たけ")
  expect annotate("負ケ戦", "まけいくさ", dictionary) == "[負|ま]ケ[戦|いくさ]"
  expect annotate("負ケ戦", "またけいくさ", dictionary) == "[負|ま][ケ|たけ][戦|いくさ]"
}

test "the reading may repeat an emoji that has a kanji in it" {
  expect annotate("おめでとう㊗️", "おめでとう㊗️") == "おめでとう㊗️"
  expect annotate("空室🈳", "くうしつ🈳") == "[空室|くうしつ]🈳"
}

test "a reading that repeats the spaces may leave out a mark that stands alone" {
  expect annotate("あ゛ 山", "あ やま") == "あ゛ [山|やま]"
  expect annotate("山(￣▽￣) 川", "やま かわ") == "[山|やま](￣▽￣) [川|かわ]"
}

test "a ケ may stand for ヶ next to hiragana, but not next to katakana" {
  expect annotate("3ケの池の物語", "さんこのいけのものがたり", dictionary_of("池 いけ"))
    == "[3ケ|さんこ]の[池|いけ]の[物語|ものがたり]"
  expect annotate("ひばりケ丘", "ひばりがおか") == "ひばり[ケ丘|がおか]"
  expect annotate("負ケた", "まけた") == "[負|ま]ケた"
  expect annotate("ハレとケ", "はれとけ") == "ハレとケ"
  expect annotate("カラオケ会館", "からおけかいかん") == "カラオケ[会館|かいかん]"
  expect annotate("カラオケ", "からおこ") fails :mismatch
  expect annotate("8ケマッチ", "はっこまっち") fails :mismatch
  expect annotate("8ヶマッチ", "はっこまっち") == "[8ヶ|はっこ]マッチ"
}

test "a ッ that's read つ doesn't take a っ from elsewhere in the reading" {
  phrase = "三ッ沢小学校"
  reading = "みつざわしょうがっこう"
  expect annotate(phrase, reading, dictionary_of("三 み, 沢 さわ, 小 しょう, 学 がく, 校 こう"))
    == "[三|み]ッ[沢|ざわ][小|しょう][学|がっ][校|こう]"
  expect annotate(phrase, reading) fails :ambiguous(Stretch { text: phrase, reading })
  expect annotate(phrase, reading, if_ambiguous: :share) == "[{phrase}|{reading}]"
}

test "each ッ after a kanji or a sign may be read つ or っ" {
  tsu = each("ッ", "ｯ")
  expect annotate("四{tsu}谷の江戸{tsu}子", "よつやのえどっこ")
    == "[四|よ]{tsu}[谷|や]の[江戸|えど]{tsu}[子|こ]"
  expect annotate("3{tsu}星", "3つぼし") == "3{tsu}[星|ぼし]"

  sound = each("つ", "ツ", "ﾂ", "っ", "ッ", "ｯ")
  expect align("四{tsu}谷", "よ{sound}や")
    == [ruby("四", "よ"), plain(tsu, sound), ruby("谷", "や")]
  expect align("3{tsu}", "3{sound}") == [plain("3{tsu}", "3{sound}")]
}

test "no other kana matches a second sound" {
  expect annotate("マッチ", "まつち") fails :mismatch
  expect annotate("待った", "まつた") fails :mismatch
  expect annotate("ッ", "つ") fails :mismatch
  expect annotate("あッ", "あつ") fails :mismatch
  expect annotate("四・ッ谷", "よつや") fails :mismatch
  expect annotate("四ッッ谷", "よつつや") fails :mismatch
  expect annotate("四ッ谷", "よづや") fails :mismatch
  expect annotate("四ツ谷", "よっや") fails :mismatch
  expect annotate("三カ日", "さんがにち") fails :mismatch
}

test "a mark that's in the dictionary keeps its sound off the kanji beside it" {
  dictionary = dictionary_of("○ まる, 〜 から, 月 がつ")
  expect annotate("○月", "まるがつ", dictionary) == "[○|まる][月|がつ]"
  expect annotate("○月", "まるがつ", dictionary, KnownKanji("○")) == "○[月|がつ]"
  expect annotate("3月〜5月", "3がつから5がつ", dictionary) == "3[月|がつ][〜|から]5[月|がつ]"
}

test "a kanji with no known readings doesn't take what a mark leaves" {
  expect annotate("○月", "まるがつ", dictionary_of("○ まる")) == "[○月|まるがつ]"
  expect annotate("3月〜5月", "3がつから5がつ", dictionary_of("〜 から"))
    == "3[月〜|がつから]5[月|がつ]"
}

test "a mark needs a sound just if it has a reading in the dictionary" {
  expect annotate("ね〜", "ね") == "ね〜"
  expect annotate("ね〜", "ね", dictionary_of("〜")) == "ね〜"
  expect annotate("ね〜", "ね", dictionary_of(each("〜 から", "〜 から, 〜"))) fails :mismatch
  expect annotate("ね〜", "ねから") fails :mismatch

  var dictionary = Dictionary()
  expect dictionary.add(" ", ["から"]) fails :not_one_kanji(" ")
}

test "a mark that's read aloud is a sign to the letter after it" {
  dictionary = dictionary_of("○ まる, 星 ほし, 月 げつ")
  expect annotate("○星", "まるぼし", dictionary) == "[○|まる][星|ぼし]"
  expect annotate("○ッ星", "まるつぼし", dictionary) == "[○|まる]ッ[星|ぼし]"
  expect annotate("○ケ月", "まるかげつ", dictionary) == "[○|まる][ケ|か][月|げつ]"
}

test "a mark that the reading repeats is punctuation, listed or not" {
  expect annotate("3月〜5月", "3がつ〜5がつ", dictionary_of("〜 から")) == "3[月|がつ]〜5[月|がつ]"

  dictionary = dictionary_of("星 ほし, 空 そら, " + each("○ まる", "○"))
  expect annotate("○星空", "○ぼしぞら", dictionary) == "○[星空|ぼしぞら]"
  expect annotate("○ッ星", "○つぼし", dictionary) fails :mismatch
  expect annotate("○ケ月", "○かげつ", dictionary) fails :mismatch
}

test "a trademark sign needs no sound" {
  expect annotate("ポケモン™", "ぽけもん") == "ポケモン™"
  expect annotate("東京™", "とうきょう") == "[東京|とうきょう]™"
}
