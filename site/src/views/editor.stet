// A dialog for typing, which doesn't throw the typing away without asking.
import widgets/dialog

pub view Editor(
  title: Str,
  is_changed: Bool,
  can_save: Bool = true,
  on.save,
  on.close,
  children: view(),
) {
  action leave() {
    skip if running

    if is_changed {
      question = "Discard what you’ve typed?"
      if not await dialog.confirm(question, accept: "Discard", decline: "Keep typing") { return }
    }

    await on.close()
  }

  fn save() {
    on.save()
    on.close()
  }

  <dialog.AlertDialog class="wide-dialog" aria-label={title} on.close={leave()}>
    <h2>{title}</h2>
    <form on.submit={if can_save { save() }}>
      children()
      <footer>
        <button class="primary" disabled={not can_save}>"Save"</button>
        <button type="button" on.click={leave()}>"Cancel"</button>
      </footer>
    </form>
  </dialog.AlertDialog>
}
