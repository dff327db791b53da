// Moving a plan in and out of this browser, as to keep a copy or send it to a therapist.
import browser
import icons { Icon }
import json
import uploads { FileButton }
import widgets/menus
import widgets/toasts
import ../plan { Plan }

const way_back = "Undo brings back the plan that you had, until you close or reload this page."

pub view PlanMenu() {
  <menus.Popover class="ghost" popup_label="Your plan">
    view label() { <Icon name={icons.folder}/>"File" }
    <div class="plan-menu">
      <p class="hint">
        "Your plan is kept in this browser. Save a copy to back it up or share it."
      </p>
      <button on.click={download()}><Icon name={icons.download}/>"Save a copy"</button>
      <FileButton
        accept=".json,application/json"
        multiple={false}
        on.files={for file in value { open(file) }}
      >
        <Icon name={icons.folder_open}/>
        "Open a copy"
      </FileButton>
      <button class="ghost" on.click={show_example()}>"Go back to the example"</button>
    </div>
  </menus.Popover>
}

fn download() {
  menus.close_popover()
  Files.download(File([json.encode(plan.whole)], "scanning-board.json"))
}

action open(file: File) {
  queue if running

  menus.close_popover()
  text = await Files.read_text(file)
  if json.try_decode<Plan>(text else "") is some(opened) {
    plan.start_from(opened)
    toasts.show("Opened. {way_back}", kind: :success)
  } else {
    toasts.show("That file isn’t a plan from this page, so nothing has changed.", kind: :error)
  }
}

fn show_example() {
  menus.close_popover()
  plan.start_from(plan.example_plan())
  toasts.show("This is the example. {way_back}")
}
