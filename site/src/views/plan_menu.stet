// Moving a plan in and out of this browser, as to keep a copy or send it to a therapist.
import browser
import icons { Icon }
import json
import widgets/menus
import widgets/toasts
import ../plan { Plan }

pub view PlanMenu() {
  // A new key replaces the file field, so that the same file can be chosen again.
  var files_read = 0

  action open(file: File) {
    queue if running

    text = await Files.read_text(file)
    @files_read += 1
    if json.try_decode<Plan>(text else "") is some(opened) {
      plan.start_from(opened)
      toasts.show("Opened. Undo brings back the plan that you had.", kind: :success)
    } else {
      toasts.show("That file isn’t a plan from this page, so nothing has changed.", kind: :error)
    }
  }

  <menus.Menu class="ghost">
    view label() { <Icon name={icons.folder}/>"File" }
    <menus.MenuItem on.click={download()}>"Save a copy"</menus.MenuItem>
    <menus.MenuItem on.click={Window.click_match("#plan-file", 0)}>"Open a copy…"</menus.MenuItem>
    <menus.MenuItem on.click={show_example()}>"Go back to the example"</menus.MenuItem>
  </menus.Menu>
  <input
    type="file"
    id="plan-file"
    class="sr-only"
    tabindex="-1"
    aria-label="Plan to open"
    accept=".json,application/json"
    key={@files_read}
    on.change={for file in event.files { open(file) }}
  />
}

fn download() {
  Files.download(File([json.encode(plan.whole)], "scanning-board.json"))
}

fn show_example() {
  plan.start_from(plan.example_plan())
  toasts.show("This is the example. Undo brings back the plan that you had.")
}
