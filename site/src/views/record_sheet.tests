// The record as it's printed. A page test can't see colours, so test/print_colours.py checks those.
import test_tabs { BoundingBox, BrowserTab, css }
import ../rules/batch { Change, Remark }
import ../rules/bench { Bench }
import ../rules/examples
import ../rules/protocol { hour }
import ../rules/samples { any_return, change_at, monday_at }
import ./steps { bench_storing, open_record, table_row }

import json

with test_tabs

// In pixels, between margins of 10 mm.
const a4_width = 718

const long_label = "EM27-000142-KIDNEY-CORTEX-BLOCK-A1-R02"

fn printed(bench: Bench, is_dark: Bool) -> BrowserTab {
  tab = bench_storing(json.encode(bench))
  open_record(tab, "EM-0001")
  tab.set_dark_mode(is_dark)
  tab.resize(a4_width, 1047)
  tab.set_printing(true)
  tab
}

fn with_long_label() -> Bench {
  var bench = Bench()
  bench.set_leaving_time(monday_at(17), monday_at(6), monday_at(24))
  id = bench.add(long_label, "Kidney", examples.standard())
  for step, at in [monday_at(6), monday_at(8)] {
    bench.confirm(
      id,
      step,
      at,
      Change { ..change_at(at, label: long_label), operator: "Histotechnologist" },
      any_return,
    )
  }

  bench
}

// These hold all of the record's words.
const pieces = ".sheet :is(h2, h3, p, dt, dd, th, td:not(:empty), b, small)"

fn is_within_a4(tab: BrowserTab) -> Bool {
  tab.bounding_boxes(css(pieces)).all(box => box.x >= 0.0 and box.x + box.width <= F64(a4_width))
    and not tab.overflows_horizontally(css("html, .sheet, .sheet *:not(.sr-only)"))
}

test "a long label and a long name are printed whole within the width of A4" {
  set_time_limit(120s)
  tab = printed(with_long_label(), each(false, true))
  expect tab.texts(css(table_row))[..2] == [
    "1 2.5% glutaraldehyde 2027-03-01 06:00:00 2 h 2 h {long_label} Yes Histotechnologist",
    "2 Buffer rinse 1 2027-03-01 08:00:00 10 min In this bath {long_label} Yes Histotechnologist",
  ]
  expect is_within_a4(tab)
}

type Typed = label | specimen | protocol | procedure | fluid | operator | words

// A run with every kind of finding and the longest of times. The `long` texts have nowhere to
// break.
fn eventful(long: [Typed]) -> Bench {
  typed = Map.of(Typed.all, one => (one, "W".repeat(if long.has(one) { 150 } else { 2 })))
  (label, operator, text) = (typed[:label], typed[:operator], typed[:words])
  var protocol = examples.rapid()
  protocol.name = typed[:protocol]
  protocol.reference = typed[:procedure]
  protocol.steps[2].fluid = typed[:fluid]
  protocol.steps[2].minutes = 10_079

  var bench = Bench()
  id = bench.add(label, typed[:specimen], protocol)
  for step, at in [monday_at(6), monday_at(7), monday_at(7) + 1, monday_at(7) + 9000 * hour] {
    bench.confirm(
      id,
      step,
      at,
      Change {
        at,
        operator,
        label_read: label,
        coverage: :exposed(text),
        early_reason: text,
        accepted: [:no_leaving_time, :clash(label, at)],
      },
      any_return,
    )
  }

  bench.relabel(id, "{label}2", operator, monday_at(8))
  bench.add_note(id, Remark { at: monday_at(8), operator, text })
  bench.withdraw(id, Remark { at: monday_at(9), operator, text })
  bench
}

test "nothing that she can type makes the printout wider than A4, or squeezes out a column" {
  set_time_limit(120s)
  chosen = each(none, some(Typed.label), some(Typed.fluid), some(Typed.operator))
  long = Typed.all.filter(one => chosen is none or chosen == one)
  tab = printed(eventful(long), false)
  expect is_within_a4(tab)
  typed_cells = tab.bounding_boxes(css(".sheet td:is(:nth-child(2), :nth-child(6), :nth-child(8))"))
  expect typed_cells.all(box => box.width >= 70.0)
}

// For test/print_colours.py. Saves a picture of the printout, and returns where its words are.
fn picture(name: Str, bench: Bench, is_dark: Bool) -> List<BoundingBox> {
  tab = printed(bench, is_dark)
  tab.screenshot(name, whole_page: true)
  tab.bounding_boxes(css(pieces))
}
