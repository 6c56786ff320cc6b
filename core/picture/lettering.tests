fn texts(text: Str, room: F64) -> List<Text> { lines_of(text, room).map(line => line.text) }

expect texts("", 100.0) == [""]
expect texts("Sainte Anne des Monts", 100.0) == ["Sainte Anne ", "des Monts"]
expect texts("WWWWWWWWWW", 60.0) == ["WWWW", "WWWW", "WW"]

// An accent stays with its letter.
expect texts("e\u{301}e\u{301}e\u{301}", 20.0) == ["e\u{301}e\u{301}", "e\u{301}"]

expect line_of("L’Anse-à-l’Œuf").is_measured
expect not line_of("Iqaluit ᐃᖃᓗᐃᑦ").is_measured

test "any text's lines fit their room, and lose nothing" (text: Text, extra: u8) {
  room = 20.0 + F64(extra)
  expect texts(text, room).join("") == text
  for line in lines_of(text, room) {
    expect line.width <= room
    if line.is_measured { expect line == line_of(line.text) }
  }
}

expect escaped(`Rang <3> & "L'Anse"`) == "Rang &lt;3&gt; &amp; &quot;L&#39;Anse&quot;"
expect escaped("a\u{0}\u{1b}\u{ffff}\t\u{2028}é") == "a\u{fffd}\u{fffd}\u{fffd}\t é"
