import ./letters

// Shows each run in parentheses, among the anchors.
fn sketch(phrase: Str, reading: Str) -> Text {
  written = letters.split(phrase)
  outline = Outline(written, letters.split(reading))
  var drawn = Text.from_chars(outline.opening)
  for run in outline.runs {
    text = phrase[written[run.start].start..written[run.end - 1].end]
    drawn.add("({text}){Text.from_chars(run.anchor)}")
  }

  drawn
}

test sketch {
  "", ""                         => ""
  "お弁当", "おべんとう"         => "お(弁当)"
  "消しゴム", "けしごむ"         => "(消)しごむ"
  "「山、川」", "「やま、かわ」" => "「(山)、(川)」"
  "「山、川」", "やまかわ"       => "(山、川)"
  "「山」「川」", "やまかわ"     => "(山)(川)"
  "3月", "3がつ"                 => "3(月)"
  "3月", "さんがつ"              => "(3月)"
}

fn stray(phrase: Str, reading: Str) -> Text? {
  letter = try first_stray(letters.split(phrase), letters.split(reading))
  reading[letter.start..letter.end]
}

test stray {
  "3月、", "３がつ、"  => none
  "学校", "がっ校"     => "校"
  "学校", "gakkou"     => "g"
  "学校", "がっこう。" => "。"
}
