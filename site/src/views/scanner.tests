// A barcode scanner is a keyboard, and she may scan a vial again at any point in a change.
import test_tabs { css, open_tab, wait }
import ./steps { add_batch, on_card, open_record, real_bench_with, scan }

with test_tabs

test "further scans leave a change waiting, and she can finish it by keyboard" {
  set_time_limit(120s)
  first = real_bench_with("S27 0412")
  add_batch(first, "S27 0999")
  first.close()
  wait(30m)
  tab = open_tab("/")
  tab.click("Change S27 0412")
  for label in ["S27 0412", "S27 0412", "S27 0412", "S27 0999"] { scan(tab, label) }
  expect on_card(tab, "S27 0412", ".place b") == "2.5% glutaraldehyde"
  expect not tab.is_checked("Yes, throughout") and not tab.is_checked("No, it was exposed")
  expect tab.value("Done by") == "MK"

  wait(1m)
  for key in ["tab", "space", "tab", "tab", "tab", "enter"] { tab.press(key) }
  expect on_card(tab, "S27 0412", ".countdown") == "5:00 left, until 09:36"
  open_record(tab, "EM-0001")
  expect tab.texts(css(".changes td")).filter(text => text.starts_with("2027"))
    == ["2027-03-01 09:00:00", "2027-03-01 09:31:00"]
}
