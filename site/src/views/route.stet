import icons { Icon }
import ../rules/protocol { Step }
import ../rules/times

// A protocol's baths in a row, with a moon over each that can be left overnight. `made` changes are
// behind it, and `tonight` will be by the end of the day. `wont_last` has the steps that get no
// moon.
pub view Route(steps: [Step], made: Int, tonight: Int, wont_last: [Int] = []) {
  <div class="route" aria-hidden="true">
    for index, step in steps key index {
      limit = step.longest_hours.map(hours => ", up to {hours} h") else ""
      <span
        class="bath stage-{step.stage.name}"
        class.ahead={index >= made}
        class.here={index == made - 1}
        class.tonight={index == tonight - 1 and not wont_last.has(index)}
        data-tip="{index + 1}. {step.fluid}, {times.exact(step.duration())}{limit}"
      >
        if step.is_safe_overnight and not wont_last.has(index) { <Icon name={icons.moon}/> }
      </span>
    }
  </div>
}
