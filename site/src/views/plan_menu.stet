// Moving a plan in and out of this browser, as to keep a copy or send it to a therapist.
import browser
import icons { Icon }
import json
import uploads { FileButton }
import widgets/menus
import widgets/toasts
import ../plan
import ../rules/whole_plan { Plan, Replacement }
import ../saving
import ./replace_question { ReplaceQuestion }

const way_back = "Undo brings back the plan that you had, until you close or reload this page."

var asking_about: Replacement? = none

pub view PlanMenu() {
  <menus.Popover class="ghost" popup_label="Your plan">
    view label() { <Icon name={icons.folder}/>"File" }
    <div class="plan-menu">
      <p class="hint">
        "Your plan is kept in this browser. Save a copy to back it up or share it."
      </p>
      <button
        on.click={
          menus.close_popover()
          saving.save_a_copy()
        }
      >
        <Icon name={icons.download}/>
        "Save a copy"
      </button>
      <FileButton
        accept=".json,application/json"
        multiple={false}
        on.files={for file in value { open(file) }}
      >
        <Icon name={icons.folder_open}/>
        "Open a copy"
      </FileButton>
      <button class="ghost" on.click={show_example()}>"Go back to the example"</button>
    </div>
  </menus.Popover>
  if @asking_about is some(replacement) {
    <ReplaceQuestion
      replacement={replacement}
      on.keep={@asking_about = none}
      on.replaced={announce(replacement)}
    />
  }
}

action open(file: File) {
  queue if running

  menus.close_popover()
  text = await Files.read_text(file)
  if json.try_decode<Plan>(text else "") is some(opened) {
    replace_or_ask(:file(opened))
  } else {
    toasts.show("That file isn’t a plan from this page, so nothing has changed.", kind: :error)
  }
}

fn show_example() {
  menus.close_popover()
  replace_or_ask(:example)
}

fn replace_or_ask(replacement: Replacement) {
  if plan.replace(replacement) { announce(replacement) } else { @asking_about = replacement }
}

fn announce(replacement: Replacement) {
  @asking_about = none
  if replacement is :example {
    toasts.show("This is the example. {way_back}")
  } else {
    toasts.show("Opened. {way_back}", kind: :success)
  }
}
