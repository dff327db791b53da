// Runs a trial scan against the clock.
import ./plan
import ./rules/board { Board }
import ./rules/message { is_all_said }
import ./rules/phrases { Phrase }
import ./rules/trial { Trial }
import ./voice { Voice }

// Who presses the switch. The page can do it, to show what the counts mean.
pub type Player = child | page | page_with_a_miss

// `phrase` is none for talking freely. `elapsed` leaves out the time that it was paused for.
pub data Run {
  board: Board,
  phrase: Phrase?,
  trial: Trial,
  player: Player,
  is_paused: Bool = false,
  elapsed: Duration = 0s,
}

// The switch's words and the colors both come from this, since a child may only see the colors.
pub table Ending | label: Str {
  whole          | "Said it!"
  part           | "Said part of it"
}

var chosen: Int? = 0
var started: Run? = none
pub var speaks = true
var step_began = Clock.monotonic()

// The position of the phrase to say, or none for talking freely.
pub live phrase_index = if @chosen is some(index)
    and plan.phrases.get(index)?.can_be_said() == true {
  @chosen
} else {
  none
}

live phrase = @phrase_index.map(index => plan.phrases[index])

live ready = Run {
  board: plan.board,
  phrase: @phrase,
  trial: Trial(plan.layout, plan.passes, @phrase?.squares() else []),
  player: :child,
}

// Until one has been started, this is a run that's standing ready.
pub live run = @started else @ready

pub live has_started = @started is not none
pub live is_running = @has_started and not @run.is_paused and not @run.trial.is_finished()

pub live ending: Ending? = if @run.trial.is_finished() and @run.phrase is some(phrase) {
  if is_all_said(phrase.parts, @run.trial.said) { :whole } else { :part }
} else {
  none
}

pub fn choose(index: Int?) {
  @chosen = index
  stop()
}

pub fn start(player: Player) { @started = Run { ..@ready, player } }

pub fn stop() { @started = none }

pub fn set_speaks(speaks: Bool) { @speaks = speaks }

pub fn set_paused(is_paused: Bool) {
  if edit @started is some(run) and not run.trial.is_finished() { run.is_paused = is_paused }
}

// The switch also starts the scan and resumes it, and those presses aren't counted. Once the
// phrase has been said it does nothing, so that a bounce doesn't wipe the result.
pub fn press_switch() {
  if not @has_started {
    start(:child)
  } else if @run.is_paused {
    set_paused(false)
  } else if @is_running and @run.player == :child {
    press()
  }
}

fn press() {
  if edit @started is some(run) {
    run.elapsed += Clock.monotonic() - @step_began
    square = run.trial.press() else return
    if @speaks { Voice.say(run.board.grid.word(square).text) }
  }
}

fn move_on() {
  if edit @started is some(run) {
    run.elapsed += plan.pace.step()
    run.trial.wait()
  }
}

// Whether the page is going to press the switch during this step.
pub fn Run.presses_itself(self) -> Bool {
  is_time_to_miss = @trial.misses == 0 and @trial.scanner.lit().size == 1
  match @player {
    :child => false
    :page => @trial.is_turn()
    :page_with_a_miss => @trial.is_turn() and not is_time_to_miss
  }
}

// Every wait or press begins a whole new step.
task take_a_step {
  run while @is_running
  restart on @run.trial.taken, @run.player

  @step_began = Clock.monotonic()
  if @run.presses_itself() {
    await sleep(plan.pace.step() / 2)
    press()
  } else {
    await sleep(plan.pace.step())
    move_on()
  }
}

task stop_when_the_plan_changes {
  restart on plan.board, plan.phrases, plan.passes

  stop()
}

task pause_when_hidden {
  loop {
    await Window.wait_for(["visibilitychange"])
    if not Window.is_visible() { set_paused(true) }
  }
}
