// The rest of the day as a chart, with a lane for each batch and one for her hands.
import ../rules/chart { Span }
import ../rules/outlook { Outlook }
import ../rules/protocol { Time }
import ../rules/times
import ../rules/wording
import ../state

import icons { Icon }

pub view DayChart() {
  live span = Span.of_day(state.now, state.current.leaves_at, state.visits, state.breaks)
  live longest_label = state.outlooks.map(one => one.batch.label.char_count()).max() else 0

  <div
    class="scroller"
    style.--longest-label={@longest_label}
    tabindex="0"
    role="img"
    aria-label="A chart of the changes listed below"
  >
    <div class="chart">
      for at in @span.hours() {
        <div class="mark hour" style.left="{@span.percent(at)}%">
          <span>{times.clock(at)}</span>
        </div>
      }
      for outlook in state.outlooks { <Lane outlook={outlook} span={@span}/> }
      <div class="lane hands">
        <span class="name">"Hands"</span>
        for one in state.breaks {
          <Block
            class="break"
            data-tip="Away for {wording.of_break(one, state.now)}"
            span={@span}
            start={one.start}
            end={one.end}
          >
            <span class="fluid">
              if one.name == "" { "Break" } else { {one.name} }
            </span>
          </Block>
        }
        for index, visit in state.visits key index {
          <Block class="busy" span={@span} start={visit.start} end={visit.end}/>
        }
      </div>
      <div class="past" style.width="{@span.percent(state.now)}%"></div>
      if state.current.leaves_at is some(at) and at >= @span.start {
        <div class="mark leaving" style.left="{@span.percent(at)}%">
          <span>"Leave {times.clock(at)}"</span>
        </div>
      }
    </div>
  </div>
}

view Lane(outlook: Outlook, span: Span) {
  <div class="lane">
    <span class="name vial-label">{outlook.batch.label}</span>
    for bar in chart.bars(outlook, span) {
      <Block
        class="bar stage-{bar.step.stage.name}"
        class.night={bar.is_for_the_night}
        data-tip="{bar.step.fluid}, from {times.near(bar.start, state.now)}"
        span={span}
        start={bar.start}
        end={bar.end}
      >
        <span class="fluid">
          if bar.step.is_safe_overnight and not outlook.wont_last.has(bar.index) {
            <Icon name={icons.moon}/>
          }
          {bar.step.fluid}
        </span>
      </Block>
    }
  </div>
}

view Block(span: Span, start: Time, end: Time, children: view(), ...div) {
  <div style.left="{span.percent(start)}%" style.right="{100.0 - span.percent(end)}%" ...>
    children()
  </div>
}
