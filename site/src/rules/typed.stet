// What counts, and what doesn't, in text that she has typed or scanned.
import unicode

// Whether there's anything in the text that can be seen. All that she enters is judged by this.
pub fn is_written(text: Str) -> Bool { is_more_than_spaces(text) and not is_blank_label(text) }

// A saved record may have only invisible characters for a reason or a name. It's held to this wider
// rule, so that it doesn't read as damage, or say anything else than it did.
pub fn is_more_than_spaces(text: Str) -> Bool { not unicode.trim(text).is_empty() }

// What's kept of a field that may be left blank.
pub fn unless_blank(text: Str) -> Text {
  if is_written(text) { text.trim() } else { "" }
}

pub fn is_blank_label(label: Str) -> Bool { as_read(label).is_empty() }

pub fn as_read(label: Str) -> Text {
  var visible = ""
  for char in label.chars {
    if not is_invisible(char) { visible.push_char(char) }
  }

  unicode.name_key(unicode.words(visible).join(" "))
}

// A scanner can send control characters. Those that are white space, as a tab is, part two words.
fn is_invisible(char: Char) -> Bool {
  unicode.is_default_ignorable(char) or (unicode.category(char) is :control and not char.is_space())
}
