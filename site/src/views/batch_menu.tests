import test_tabs { css, open_tab }
import ../rules/bench { Bench }
import ../rules/protocol { hour }
import ../rules/samples { add_in_osmium, monday_at }
import ./steps {
  add_batch, bench_storing, confirm_covered, download_csv, give_reason, labels_on_bench, on_card,
  open_record, problem, read_label, table_row, withdraw,
}

import json

with test_tabs

test "a batch can be stopped at its next safe place, and taken up again" {
  tab = open_tab("/")
  tab.click("More for K41")
  tab.click("Begin no new stretch today")
  expect on_card(tab, "K41", ".where") == "70% ethanol by 11:53"
  tab.click("More for K41")
  tab.click("Take it as far as it can go today")
  expect on_card(tab, "K41", ".where strong") == "2:1 resin and solvent"
}

test "a batch leaves the bench when it's withdrawn, which takes a reason" {
  tab = open_tab("/")
  withdraw(tab, "N17", " ")
  expect problem(tab) == "Write down what happened."
  tab.click("Cancel")
  withdraw(tab, "K41", "Vial broke")
  expect labels_on_bench(tab) == ["N17", "L08", "H23"]
}

test "a batch that was stopped for the day goes on the next morning" {
  tab = open_tab("/")
  for label in ["K41", "N17", "L08"] { withdraw(tab, label, "Not needed") }
  tab.click("More for H23")
  tab.click("Begin no new stretch today")
  expect on_card(tab, "H23", ".where") == "Stays in 2.5% glutaraldehyde"
  tab.click("Skip to next morning")
  expect tab.texts(css(".next h2, .next .big")) == ["H23 into Buffer rinse 1", "Ready"]
}

test "a batch whose last change was stamped a year ahead can be withdrawn, but not changed" {
  set_time_limit(120s)
  var bench = Bench()
  add_in_osmium(edit bench, "B1", monday_at(9) + 365 * 24 * hour)
  tab = bench_storing(json.encode(bench))
  tab.click("Cut short B1")
  give_reason(tab, "Its time is up")
  read_label(tab, "B1")
  confirm_covered(tab)
  refusal = problem(tab)
  tab.click("Cancel")
  withdraw(tab, "B1", "Clock was wrong")
  expect problem(tab) == ""
  expect refusal
    == "This device's clock is earlier than the last change. If the clock is wrong, correct it first. If that change's stamp was wrong, you can withdraw the batch."

  said =
    "The clock read earlier than the last change, so the time in 1% osmium tetroxide isn't known."
  for _ in 0..2 {
    open_record(tab, "EM-0001")
    expect tab.texts(css(".sheet dd"))[2] == "Withdrawn"
    expect tab.texts(css(table_row))[2]
      == "3 1% osmium tetroxide † 2028-02-29 09:00:00 20 min — B1 Yes MK"
    expect tab.texts(css(".findings li")) == [
      "Clock read earlier, no. 3 {said} 2027-03-01 09:00:00, MK",
      "Withdrawn Clock was wrong 2027-03-01 09:00:00, MK",
    ]
    tab.reload()
  }

  open_record(tab, "EM-0001")
  saved = download_csv(tab)
  expect saved.has("3,1% osmium tetroxide,2028-02-29 09:00:00+00:00,20 min,,B1,Yes,MK")
  expect saved[saved.size - 2..] == [
    "3,Clock read earlier,2027-03-01 09:00:00+00:00,{said},MK",
    ",Withdrawn,2027-03-01 09:00:00+00:00,Clock was wrong,MK",
  ]

  tab.click("Bench")
  add_batch(tab, "B1")
  expect on_card(tab, "B1", ".place b") == "Not started"
}
