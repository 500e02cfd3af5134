// The switch that makes every language end together.
import ../rules/times { seconds }
import ../state/project

pub view Ending() {
  running_time = project.guide.running_time

  <div class="row ending">
    <label>
      <input
        type="checkbox"
        role="switch"
        checked={running_time is not none}
        on.change={project.set_ending(checked)}
      />
      "End together"
    </label>
    if running_time is some(time) { <RunningTime time={time}/> }
    <small class="muted">"For the whole guide. Shorter languages hold their last picture."</small>
  </div>
}

// An edit to one language leaves the running time alone, so it may no longer be the longest's.
view RunningTime(time: Int) {
  <strong>"{seconds(time)} s"</strong>
  if project.guide.longest() is some(longest) and longest != time {
    <button class="small" on.click={project.set_ending(true)}>
      "End all at {seconds(longest)} s"
    </button>
  }
}
