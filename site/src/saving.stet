// Keeps the plan in the browser, with its history for Undo, and saves copies of it.
import browser
import json
import storage
import extra/undo { History }
import ./rules/whole_plan { Plan, example_plan }

type Direction = back | forward

var history = History<Plan>.new(max_steps: 200)

// Whether the latest step of the history is a slider's, which its next change will join.
var is_sliding = false

live saved =
  storage.slot("plan", example_plan(), shows_notice: false, on.outside_change: forget_history())

pub live current = @saved.value
pub live is_unreadable = @saved.is_unreadable
pub live has_failed = @saved.has_failed
pub live can_undo = @history.can_undo()
pub live can_redo = @history.can_redo()

// A tab that was frozen in the background hasn't heard of what other tabs have saved.
pub fn catch_up() { @saved.read_again() }

// Saves a change as one step to undo.
pub fn change<R: Owned>(make_change: pure fn(edit Plan) -> R) -> R {
  (before, answer) = @saved.change(plan => (copy plan, make_change(edit plan)))
  has_changed = before != @saved.value
  change_history(steps => if has_changed { steps.record(before) })
  answer
}

// A slider makes many changes as it's dragged, which are undone together.
pub fn slide(make_change: pure fn(edit Plan)) {
  catch_up()
  if @is_sliding {
    @saved.change(plan => make_change(edit plan))
  } else {
    before = copy @saved.value
    change(plan => make_change(edit plan))
    @is_sliding = @saved.value != before
  }
}

pub fn undo() { travel(:back) }

pub fn redo() { travel(:forward) }

fn travel(direction: Direction) {
  catch_up()
  has_a_step = if direction == :back { @can_undo } else { @can_redo }
  if not has_a_step { return }

  var plan = copy @saved.value
  change_history(steps => match direction {
    :back => steps.undo(edit plan)
    :forward => steps.redo(edit plan)
  })

  @saved.set(plan)
}

// Undoing now would erase what another tab has done.
fn forget_history() { change_history(steps => steps.clear()) }

// Whatever is done to the history ends a slider's step.
fn change_history(make_change: fn(edit History<Plan>)) {
  make_change(edit @history)
  @is_sliding = false
}

pub fn save_a_copy() {
  catch_up()
  Files.download(File([json.encode(@saved.value)], "scanning-board.json"))
}
