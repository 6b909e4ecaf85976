import test_tabs { BrowserTab, css }
import ./steps { add_break, leave_at, real_bench_with, relabel }

// The chart runs for 210 minutes from 08:45. This reads off where things begin, in minutes past
// 09:00.
fn starts_of(tab: BrowserTab, selector: Str) -> List<Int> {
  whole = tab.bounding_box(css(".chart"))
  tab.bounding_boxes(css(selector))
    .map(box => ((box.x - whole.x) / whole.width * 210.0).round().to_int_clamped(0, 210) - 15)
}

test "the chart puts each bath, each change and the leaving time where they belong" with test_tabs {
  tab = real_bench_with("B1")
  leave_at(tab, "11:15")
  expect tab.texts(css(".hour")) == ["09:00", "10:00", "11:00", "12:00"]
  expect starts_of(tab, ".hour") == [0, 60, 120, 180]
  expect starts_of(tab, ".bar") == [0, 31, 38, 60, 66]
  expect starts_of(tab, ".busy") == [30, 36, 58, 65]
  expect starts_of(tab, ".leaving") == [135]
  expect tab.texts(css(".bar.night")) == ["70% ethanol"]
}

test "the chart shows each break, even one that's after her leaving time" with test_tabs {
  set_time_limit(120s)
  tab = real_bench_with("B1")
  leave_at(tab, "09:20")
  add_break(tab, "10:30", "11:15", name: "Seminar")
  add_break(tab, "08:00", "09:30")
  expect starts_of(tab, ".chart .break") == [-15, 90]
  expect tab.texts(css(".chart .break")) == ["Break", "Seminar"]
}

test "the chart makes room for the whole of an accession number" with test_tabs {
  tab = real_bench_with("B1")
  relabel(tab, "B1", each("S27-0412", "EM27-000142-KIDNEY-1"))
  expect not tab.overflows_horizontally(css(".chart .name"))
  expect tab.bounding_box(css(".chart .vial-label")).x >= tab.bounding_box(css(".plan .scroller")).x
}
