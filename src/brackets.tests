test strip {
  ""                          => ""
  "すし"                      => "すし"
  "[食|た]べ[物|もの]"        => "食べ物"
  `\[[山\|川|やま\]かわ]\]\\` => `[山|川]\`
}

test "text that write couldn't have made is refused" {
  expect strip(
    each("[山", "[山|やま", "[山]", "山|", "山]", "[[山|や]|ま]", "[山|や|ま]", `山\`, `\山`)
  ) fails Malformed {}
  expect "{Malformed {}}" == "the text's annotations aren't well formed"
}

test "stripping leaves the segments' text" (segments: List<Segment>) {
  expect strip(write(segments)) == segments.map(segment => segment.text).join("")
}
