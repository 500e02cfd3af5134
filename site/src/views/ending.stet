// The switch that makes every language end together.
import ../rules/times { seconds }
import ../state/project

pub view Ending() {
  running_time = project.guide.running_time

  <div class="row ending">
    <label>
      <input
        type="checkbox"
        role="switch"
        checked={running_time is not none}
        on.change={project.set_ending(checked)}
      />
      "End together"
    </label>
    if running_time is some(time) {
      <strong>"{seconds(time)} s"</strong>
    }
    <small class="muted">
      "Every language holds its last picture until the longest has ended."
    </small>
  </div>
}
