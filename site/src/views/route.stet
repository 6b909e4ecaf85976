import icons { Icon }
import ../rules/protocol { Step }
import ../rules/times

// A protocol's baths in a row, with a moon over each that can be left overnight. `made` changes are
// behind it, and `tonight` will be by the end of the day. The `short_stays` won't last.
pub view Route(steps: [Step], made: Int, tonight: Int, short_stays: [Int] = []) {
  <div class="route" aria-hidden="true">
    for index, step in steps key index {
      limit = step.longest_hours.map(hours => ", up to {hours} h") else ""
      <span
        class="bath stage-{step.stage.name}"
        class.ahead={index >= made}
        class.here={index == made - 1}
        class.tonight={index == tonight - 1 and not short_stays.has(index)}
        data-tip="{index + 1}. {step.fluid}, {times.exact(step.duration())}{limit}"
      >
        if step.is_safe_overnight and not short_stays.has(index) { <Icon name={icons.moon}/> }
      </span>
    }
  </div>
}
