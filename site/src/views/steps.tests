// What a technician does again and again, for the page tests to share.
import test_tabs { BrowserTab, css }

pub fn leave_at(tab: BrowserTab, time: Str) {
  tab.type("I must leave at", time)
  tab.press("enter")
}

pub fn read_label(tab: BrowserTab, label: Str) {
  tab.type(css("input.reading"), label)
  tab.press("enter")
}

pub fn give_reason(tab: BrowserTab, reason: Str) { tab.type(css(".early input"), reason) }

pub fn confirm_covered(tab: BrowserTab) {
  tab.click("Yes, throughout")
  tab.click(css("dialog .primary"))
}

// Makes a whole change that needs no reason and has no warning.
pub fn make_change(tab: BrowserTab, label: Str, verb: Str = "Change") {
  tab.click("{verb} {label}")
  read_label(tab, label)
  confirm_covered(tab)
}

// The text of one part of a batch's card.
pub fn on_card(tab: BrowserTab, label: Str, part: Str) -> Text {
  tab.texts(css("[aria-label='Batch {label}'] {part}")).join(" | ")
}

pub fn problem(tab: BrowserTab) -> Text { tab.texts(css(".problem")).join(" | ") }
