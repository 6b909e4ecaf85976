// White space, control characters, and characters that Unicode says aren't to be drawn.
const unseen = " \t\n\u{a0}\u{3000}\u{0}\u{1d}\u{85}\u{ad}\u{200b}\u{200d}\u{202e}\u{2060}\u{3164}\u{fe0f}\u{feff}\u{e0041}"

test "no mix of characters that can't be seen is written, until one that can is added" (
  picks: List<u8>,
  place: u8,
) {
  chars = unseen.chars.list()
  var pieces = picks.map(pick => "{chars[Int(pick) % chars.size]}")
  expect not is_written(pieces.join(""))
  pieces.insert(Int(place) % (pieces.size + 1), each("x", "-", "é", "李"))
  expect is_written(pieces.join(""))
}

test "text is blank just if there's nothing to read in it" (text: Text) {
  expect is_written(text) == not as_read(text).is_empty()
}

test "no character that the older rule took for a space can be read" {
  for code in 0..=0x10ffff {
    char = Char.of(code) else continue
    expect is_written_by_older_rule("{char}") or as_read("{char}").is_empty()
  }
}
