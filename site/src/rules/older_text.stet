// The rules for text that earlier versions of the page went by. They're only for judging what has
// been saved, which mustn't now read as damage, or say anything else than it did. All that she
// enters today is judged by typed.stet.
import unicode

// An invisible character counted, so a saved reason or name may have nothing else.
pub fn is_written_by_older_rule(text: Str) -> Bool { not unicode.trim(text).is_empty() }

// Only capitals and outer spaces were ignored, so a saved bench may have two labels that are now
// the same.
pub fn is_same_label_by_older_rule(a: Str, b: Str) -> Bool {
  unicode.name_key(a) == unicode.name_key(b)
}
