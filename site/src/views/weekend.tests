// Friday 2027-03-05, when Standard epoxy's 2:1 resin won't last until Monday.
import test_tabs { css }
import ../rules/samples { friday_at, into_resin, thursday_at }
import ./steps { make_change, open_record, standard_bench, withdraw }

with test_tabs

test "a bath that ends after its longest stay is a deviation, with no reason or tick needed" {
  set_time_limit(120s)
  (minutes_over, is_withdrawn) = each((0, false), (1, false), (1, true))
  now = friday_at(14) + minutes_over * 60
  tab = standard_bench(now, "18:00", [("B1", into_resin, thursday_at(14))])
  if is_withdrawn { withdraw(tab, "B1", "Spoiled") } else { make_change(tab, "B1") }
  open_record(tab, "EM-0001")
  tab.click("Download CSV")
  detail = "2:1 resin and solvent, with 24 h allowed and 24 h 1 min taken."
  var shown = List<Text>(), rows = List<Text>()
  if minutes_over > 0 {
    shown = ["Held too long, no. 15", detail]
    rows = ["15,Held too long,2027-03-05 14:01:00+00:00,{detail},MK"]
  }

  if is_withdrawn {
    shown.append(["Withdrawn", "Spoiled"])
    rows.push(",Withdrawn,2027-03-05 14:01:00+00:00,Spoiled,MK")
  }

  expect tab.texts(css(".findings b, .findings p")) == shown
  expect tab.downloads()[0].text().replace("\"", "").lines()[29..].join("|") == rows.join("|")
}
