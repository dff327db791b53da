// A dialog for typing, which doesn't throw its own typing or another tab's away without asking.
import router
import widgets/dialog
import ../plan
import ../rules/whole_plan { Plan }
import ../saving

const discard_question = "Discard what you’ve typed?"

// `text_of` gives the part of a plan that `typed` began as. Closing after a save is up to
// `on.save`, which may have a question of its own.
pub view Editor(
  title: Str,
  text_of: fn(Plan) -> Text,
  typed: Text,
  can_save: Bool = true,
  on.save,
  on.close,
  children: view(),
) {
  var original = text_of(plan.whole)
  live is_changed = typed != @original
  live is_outdated = text_of(plan.whole) != @original

  task ask_before_unloading {
    run while @is_changed

    await router.ask_before_leaving(discard_question)
  }

  action leave() {
    skip if running

    if @is_changed {
      if not await dialog.confirm(discard_question, accept: "Discard", decline: "Keep typing") {
        return
      }
    }

    await on.close()
  }

  action save() {
    skip if running

    saving.catch_up()
    if not @is_changed {
      await on.close()
    } else if not @is_outdated or await may_replace() {
      await on.save()
    }
  }

  <dialog.AlertDialog class="wide-dialog" aria-label={title} on.close={leave()}>
    <h2>{title}</h2>
    <form on.submit={if can_save { save() }}>
      children()
      <footer>
        <button class="primary" disabled={not can_save}>"Save"</button>
        <button type="button" on.click={leave()}>"Cancel"</button>
      </footer>
    </form>
  </dialog.AlertDialog>
}

fn may_replace() -> Bool {
  await dialog.confirm(
    "Replace what another tab has saved?",
    detail: "This was changed in another tab while you were typing.",
    accept: "Replace it",
    decline: "Keep typing",
  )
}
