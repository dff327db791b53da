// The big button that stands in for the child's switch.
import ../practice
import ../presses

pub view Switch() {
  <button
    id="switch"
    class="switch plain"
    aria-label="Switch"
    aria-describedby="switch-state"
    class.down={practice.is_running and practice.run.presses_itself()}
    data-ending={practice.ending?.name}
    on.mount={presses.forget_pointers()}
    on.pointerdown={presses.touch(event)}
    // With this, it hears a release that's outside its edge.
    on.pointermove={}
    on.pointerup={presses.lift(event)}
    on.pointercancel={presses.lift(event)}
    on.click={presses.click(event.click_count)}
  >
    <span id="switch-state">{switch_label()}</span>
  </button>
  <p class="hint">"Space and Enter are the switch too, and Escape pauses."</p>
}

fn switch_label() -> Str {
  if not practice.has_started { return "Press to start" }
  if practice.ending is some(ending) { return ending.label }
  if practice.run.is_paused { return "Press to go on" }
  if practice.run.player == :child { return "Press" }
  if practice.run.presses_itself() { "Now!" } else { "Wait…" }
}
