// A barcode scanner is a keyboard, which types a label and Enter wherever the focus is. Its spaces,
// tabs and Enter mustn't be taken for hers.

// A scanner's keys come much closer together. After this long, a stray key of hers is forgotten.
const longest_gap_ms = 1000.0

// When the last character came, unless an Enter has ended its scan.
var scanned_at: F64? = none

// Stops a scan from working any control. In a text field it can't be told from her typing.
// A button that opens a dialog needs this too, or the rest of the scan would be typed into that.
pub fn ignore_scans(pressed: KeyEvent) {
  if pressed.in_text_field { return }
  is_under_way = @scanned_at is some(at) and pressed.time_stamp - at < longest_gap_ms
  if pressed.key is " " | "Tab" | "Enter" {
    if is_under_way { pressed.prevent_default() }
    if pressed.key == "Enter" { @scanned_at = none }
  } else if pressed.key.char_count() == 1 {
    @scanned_at = pressed.time_stamp
  }
}
