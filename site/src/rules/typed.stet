// What counts, and what doesn't, in text that she has typed or scanned.
import unicode
import ./older_text { is_same_label_by_older_rule, is_written_by_older_rule }

// Whether there's anything in the text that can be seen. A label, a name, a reason and all else
// that she enters is blank if there isn't.
pub fn is_written(text: Str) -> Bool {
  claim if result { not as_read(text).is_empty() }
  claim if not result {
    as_read(text).is_empty() or not is_written_by_older_rule(text)
  }

  // What's taken today has to open again as saved data.
  claim if result { is_written_by_older_rule(text) }

  // The older rule alters no answer here, since what it calls blank has nothing to read. But that's
  // only tested, so the prover has to see it being asked.
  is_written_by_older_rule(text) and not as_read(text).is_empty()
}

// What's kept of a field that may be left blank.
pub fn unless_blank(text: Str) -> Text {
  if is_written(text) { text.trim() } else { "" }
}

// Capitals, invisible characters and the spaces at either end don't count, and a run of white space
// is one space. All else counts, since K-11 isn't K1-1.
pub fn is_same_label(a: Str, b: Str) -> Bool {
  // A saved change whose label passed has to go on passing, or it would read as damage.
  claim if is_same_label_by_older_rule(a, b) { result }

  is_same_label_by_older_rule(a, b) or as_read(a) == as_read(b)
}

// What someone would read in the text, in a form that can be compared.
fn as_read(text: Str) -> Text {
  var visible = ""
  for char in text.chars {
    if not is_invisible(char) { visible.push_char(char) }
  }

  unicode.name_key(unicode.words(visible).join(" "))
}

// A scanner can send control characters. Those that are white space, as a tab is, part two words.
fn is_invisible(char: Char) -> Bool {
  unicode.is_default_ignorable(char) or (unicode.category(char) is :control and not char.is_space())
}
