import test_tabs { css, open_tab }
import ./steps { on_card, problem, withdraw }

with test_tabs

test "a batch can be stopped at its next safe place, and taken up again" {
  tab = open_tab("/")
  tab.click("More for K41")
  tab.click("Begin no new stretch today")
  expect on_card(tab, "K41", ".where") == "70% ethanol by 11:53"
  tab.click("More for K41")
  tab.click("Take it as far as it can go today")
  expect on_card(tab, "K41", ".where strong") == "2:1 resin and solvent"
}

test "a batch leaves the bench when it's withdrawn, which takes a reason" {
  tab = open_tab("/")
  withdraw(tab, "N17", " ")
  expect problem(tab) == "Write down what happened."
  tab.click("Cancel")
  withdraw(tab, "K41", "Vial broke")
  expect tab.texts(css(".batch h3 .vial-label")) == ["N17", "L08", "H23"]
}

test "a batch that was stopped for the day goes on the next morning" {
  tab = open_tab("/")
  for label in ["K41", "N17", "L08"] { withdraw(tab, label, "Not needed") }
  tab.click("More for H23")
  tab.click("Begin no new stretch today")
  expect on_card(tab, "H23", ".where") == "Stays in 2.5% glutaraldehyde"
  tab.click("Skip to next morning")
  expect tab.texts(css(".next h2, .next .big")) == ["H23 into Buffer rinse 1", "Ready"]
}
