import icons { Icon }
import ../rules/protocol { Step }
import ../rules/times

// A protocol's baths in a row, with a moon over each that can be left overnight. `made` changes are
// behind it, and `tonight` will be by the end of the day.
pub view Route(steps: [Step], made: Int, tonight: Int) {
  <div class="route" aria-hidden="true">
    for index, step in steps key index {
      <span
        class="bath stage-{step.stage.name}"
        class.ahead={index >= made}
        class.here={index == made - 1}
        class.tonight={index == tonight - 1}
        data-tip="{index + 1}. {step.fluid}, {times.exact(step.duration())}"
      >
        if step.is_safe_overnight { <Icon name={icons.moon}/> }
      </span>
    }
  </div>
}
