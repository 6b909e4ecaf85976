// The geometry of the chart of the day.
import ./away { Break }
import ./job { Visit }
import ./outlook { Outlook }
import ./protocol { Step, Time, hour, minute }
import ./times

pub data Span { start: Time, end: Time } where start < end

// A bath on the chart. The one that the batch is left in runs off the right edge.
pub data Bar { key index: Int, step: Step, start: Time, end: Time, is_for_the_night: Bool }

// The span moves in quarter hours, so that the chart doesn't creep with each tick.
pub fn Span.of_day(now: Time, leaves_at: Time?, visits: [Visit], breaks: [Break]) -> Span {
  quarter = 15 * minute
  last_break = breaks.map(one => one.end).max() else now
  last = max(max(now, last_break), max(leaves_at else now, visits.last()?.end else now))
  Span {
    start: (now.floor_div(quarter) - 1) * quarter,
    end: last.ceil_div(quarter) * quarter + hour,
  }
}

// How far across the chart a time is, from 0 to 100.
pub fn Span.percent(self, at: Time) -> F64 {
  F64(at.clamp(@start, @end) - @start) * 100.0 / F64(@end - @start)
}

// The whole hours to label, of which there are at most ten.
pub fn Span.hours(self) -> List<Time> {
  first = @start + (60 - Int(times.time_of_day(@start).minute)) * minute
  var marks = List<Time>(), at = first
  while at < @end {
    marks.push(at)
    at += (@end - @start).ceil_div(10 * hour) * hour
  }

  marks
}

// The baths that fall in the span, as they were recorded and then as they're planned.
pub fn bars(outlook: Outlook, span: Span) -> List<Bar> {
  changes = outlook.batch.changes.map(change => change.at) + outlook.visits.map(visit => visit.end)
  var found = List<Bar>()
  for index, step in outlook.batch.protocol.steps {
    start = changes.get(index) else break
    end = changes.get(index + 1) else span.end
    if end > span.start {
      is_for_the_night = index == changes.size - 1 and not outlook.wont_last.has(index)
      found.push(Bar { index, step, start, end, is_for_the_night })
    }
  }

  found
}
