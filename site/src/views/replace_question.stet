// Asks before a parent's own plan is replaced, and replaces it if they agree.
import widgets/dialog
import ../plan
import ../practice
import ../rules/steps { Pace }
import ../rules/whole_plan { Plan, Replacement }
import ../saving
import ../wording

pub view ReplaceQuestion(replacement: Replacement, on.keep, on.replaced) {
  // An answer is about the plan that the parent was told of, whatever another tab does meanwhile.
  var at_stake = plan.whole
  var is_asking_again = false

  // The switch can't reach a scan that's behind a dialog.
  task pause_the_scan { practice.set_paused(true) }

  fn replace(agreed: Plan) {
    if plan.replace(replacement, agreed: agreed) {
      on.replaced()
    } else {
      @at_stake = plan.whole
      @is_asking_again = true
    }
  }

  <dialog.AlertDialog
    class="question"
    aria-label="Replace your plan?"
    aria-describedby="at-stake"
    on.close={on.keep()}
  >
    <h2>"Replace your plan?"</h2>
    if @is_asking_again {
      <p class="alert warning" role="alert">
        "Another tab has just changed your plan, so it hasn’t been replaced."
      </p>
    }
    <p id="at-stake">"{subject(replacement)} will replace {losses(@at_stake, replacement)}"</p>
    <footer>
      <button class="primary" autofocus on.click={on.keep()}>"Keep my plan"</button>
      <button on.click={replace(@at_stake)}>"Replace it"</button>
      if not saving.is_unreadable {
        <button
          on.click={
            saving.save_a_copy()
            replace(plan.whole)
          }
        >
          "Save a copy and replace it"
        </button>
      }
    </footer>
  </dialog.AlertDialog>
}

table subject(replacement: Replacement) -> Str {
  :example      => "The example"
  :file(_)      => "The copy that you chose"
  :new_board(_) => "The new board"
}

fn losses(before: Plan, replacement: Replacement) -> Text {
  if saving.is_unreadable { return "the plan that’s saved here, which can’t be read." }

  after = before.replaced_by(replacement)
  var parts = List<Text>()
  keeps_board = after.board.protecting([], []) == before.board.protecting([], [])
  if not keeps_board {
    parts.push("your board")
  } else {
    if after.board.stars != before.board.stars { parts.push("your stars") }
    if after.board.locks != before.board.locks { parts.push("your locks") }
  }

  if after.phrases != before.phrases { parts.push("your phrases") }
  if Pace { ..after.pace, passes: before.pace.passes } != before.pace { parts.push("your pace") }
  if after.pace.passes != before.pace.passes {
    parts.push("your setting for “Go through a group twice”")
  }

  if keeps_board { return "{wording.listed(parts)}." }

  words = before.board.grid.squares.filter_map(square => square?.text)
  "{wording.listed(parts)}. Your board has {wording.some_of(words)}."
}
