// What's beside the board during a trial: the choices, the switch and the score.
import icons { Icon }
import ../plan
import ../practice { Player }
import ../presses
import ../rules/layout { count }
import ../rules/message { is_all_said }
import ../rules/phrases { missing_words }
import ../screens
import ../wording
import ./summary { StepSlider }

// The switch's words and the colors both come from this, since a child may only see the colors.
table Ending | label: Str {
  whole      | "Said it!"
  part       | "Said part of it"
}

live ending: Ending? = if practice.run.trial.is_finished() and practice.run.phrase is some(phrase) {
  if is_all_said(phrase.parts, practice.run.trial.said) { :whole } else { :part }
} else {
  none
}

pub view TryControls() {
  live choice = if practice.phrase_index is some(index) { "{index}" } else { "free" }

  <label>
    "Phrase to try"
    <select value={@choice} on.change={practice.choose(value.to_int())}>
      for index, phrase in plan.phrases key index {
        <option value="{index}" disabled={not phrase.can_be_said()}>{phrase.text}</option>
      }
      <option value="free">"Anything at all"</option>
    </select>
  </label>
  <StepSlider/>
  <label>
    <input
      type="checkbox"
      role="switch"
      checked={plan.passes == :twice}
      on.change={plan.set_passes(if checked { :twice } else { :once })}
    />
    "Go through a group twice"
  </label>
  <label>
    <input
      type="checkbox"
      role="switch"
      checked={practice.speaks}
      on.change={practice.set_speaks(checked)}
    />
    "Say the words aloud"
  </label>
}

pub view Switch() {
  live run = practice.run
  live has_phrase = not @run.trial.wanted.is_empty()

  fn start(player: Player) {
    practice.start(player)
    screens.bring_the_scan_into_sight()
  }

  <button
    id="switch"
    class="switch plain"
    aria-label="Switch"
    aria-describedby="switch-state"
    class.down={practice.is_running and @run.presses_itself()}
    data-ending={@ending?.name}
    on.mount={presses.forget_pointers()}
    on.pointerdown={presses.touch(event)}
    // With this, it hears a release that's outside its edge.
    on.pointermove={}
    on.pointerup={presses.lift(event)}
    on.pointercancel={presses.lift(event)}
    on.click={presses.click(event.click_count)}
  >
    <span id="switch-state">{switch_label()}</span>
  </button>
  <p class="hint">"Space and Enter are the switch too, and Escape pauses."</p>
  <div class="row">
    if practice.has_started {
      if practice.is_running {
        <button on.click={practice.set_paused(true)}><Icon name={icons.pause}/>"Pause"</button>
      }
      <button
        on.click={
          practice.stop()
          Window.focus("switch")
        }
      >
        <Icon name={icons.rotate_ccw}/>
        "Start over"
      </button>
    } else if @has_phrase {
      <button on.click={start(:page)}><Icon name={icons.play}/>"Watch it"</button>
      <button on.click={start(:page_with_a_miss)}>"Watch a miss"</button>
    }
  </div>
}

fn switch_label() -> Str {
  if not practice.has_started { return "Press to start" }
  if @ending is some(ending) { return ending.label }
  if practice.run.is_paused { return "Press to go on" }
  if practice.run.player == :child { return "Press" }
  if practice.run.presses_itself() { "Now!" } else { "Wait…" }
}

pub view Scoreboard() {
  trial = practice.run.trial

  <dl class="score">
    if not trial.wanted.is_empty() {
      <div><dt>"Counted"</dt><dd>{wording.steps(count(trial.routes))}</dd></div>
    }
    if trial.misses > 0 {
      <div>
        <dt>{trial.misses.with_noun("missed turn", "missed turns")}</dt>
        <dd>"+ {wording.steps(trial.lost)}"</dd>
      </div>
    }
    <div class="taken"><dt>"This try"</dt><dd>{wording.steps(trial.taken)}</dd></div>
  </dl>
  <p class="verdict" role="status" data-ending={@ending?.name}>
    if trial.is_finished() { "{verdict()}{left_unsaid()}" }
  </p>
}

fn verdict() -> Text {
  trial = practice.run.trial
  took = "That took {wording.time(practice.run.elapsed.ms())}"
  if trial.strays > 0 {
    "{took}, with {trial.strays.with_noun("stray press", "stray presses")} that the count can’t foresee."
  } else if trial.misses > 0 {
    "{took}, in the counted steps plus the cost of missing."
  } else {
    "{took}, in exactly the counted steps."
  }
}

fn left_unsaid() -> Text {
  phrase = practice.run.phrase else return ""
  missing = missing_words([phrase])
  if missing.is_empty() { return "" }
  " Not on the board, and so not said: {wording.some_of(missing)}."
}
