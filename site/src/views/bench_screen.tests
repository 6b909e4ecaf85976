import test_tabs { css, open_tab, wait }
import ./steps { leave_at, on_card, real_bench_with, reopened_after }

with test_tabs

test "each batch shows its bath and counts down" {
  tab = open_tab("/")
  expect tab.texts(css(".batch .place"))[0]
    == "1% osmium tetroxide · bath 4 of 17 · Standard epoxy (illustrative)"
  expect tab.texts(css(".batch .countdown")) == [
    "0:45 left, until 10:30",
    "4:00 left, until 10:34",
    "33:00 left, until 11:03",
    "1:50:00 left, until 12:20",
  ]
  moons = "[aria-label='Batch L08'] .bath:has(svg)"
  expect tab.count(css(moons)) == 3
  for place in [3, 8, 10] { expect tab.count(css("{moons}:nth-child({place})")) == 1 }
  wait(50s)
  tab.reload()
  expect tab.texts(css(".batch .countdown"))[..2]
    == ["+0:05 over, due 10:30", "3:10 left, until 10:34"]
  expect tab.texts(css(".clock")) == ["10:30:50"]
}

// K41 is due at 10:30:45, and has 75 minutes of baths and 7 of changes to go before 70% ethanol.
// N17 is due at 10:34, with 135 and 8 before its resin. L08 is due at 11:03, with 15 and 2 before
// its rinse.
test "leaving earlier pulls each stop back, and a stretch that can't end in time is called out" {
  tab = open_tab("/")
  leave_at(tab, "12:00")
  expect tab.texts(css(".stop .where")) == [
    "70% ethanol by 11:53",
    "2:1 resin and solvent by 12:57",
    "Buffer rinse by 11:20",
    "Stays in 2.5% glutaraldehyde",
  ]
  expect tab.texts(css(".stop.late .why")) == ["That's 57 min after you must leave."]
  expect tab.texts(css(".verdict")) == ["N17 will keep you until 12:57."]
  expect tab.texts(css(".time-left")) == ["1 h 30 min until 12:00"]
  expect tab.attribute(css("[aria-label='Batch K41'] .here"), "data-tip")
    == "4. 1% osmium tetroxide, 1 h"
  expect tab.attribute(css("[aria-label='Batch K41'] .tonight"), "data-tip")
    == "9. 70% ethanol, 10 min"
}

test "a leaving time that has passed means tomorrow only if she says so" {
  tab = open_tab("/")
  leave_at(tab, "02:00")
  expect tab.texts(css(".verdict"))
    == ["Your leaving time, 02:00, has passed. You can't leave until 12:57."]
  expect not tab.is_visible("Leave at 02:00 tomorrow")
  later = reopened_after(tab, 3h + 30m)
  later.click("Leave at 02:00 tomorrow")
  expect later.texts(css(".time-left")) == ["12 h until Tue 02:00"]
}

// From the rinse into the moulds, the baths take 130 minutes and the changes 20.
test "the next morning, the page asks for a new leaving time before it plans" {
  tab = reopened_after(real_bench_with("B1"), 23h)
  expect tab.is_visible("When must you leave?")
  expect on_card(tab, "B1", ".countdown") == "Ready since Mon 09:30"
  expect on_card(tab, "B1", ".why") == "Set a new leaving time, to plan further."
  tab.click("Leave at 17:00 today")
  expect on_card(tab, "B1", ".where") == "Moulds at 70 °C by 10:30"
  expect tab.texts(css(".verdict")) == ["On this plan, you're finished by 10:30."]
}
