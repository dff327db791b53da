// The keys that work all over the page.
import widgets/shortcuts { Command }
import ./plan
import ./practice
import ./screens

type Shortcut = undo | redo

const commands: List<Command<Shortcut>> = [
  Command { id: :undo, label: "Undo", keys: "mod+z" },
  Command { id: :redo, label: "Redo", keys: "mod+shift+z" },
]

// A focused control that has its own use for Space or Enter.
const other_control = ":is(button, input[type=checkbox]):focus:not(#switch, [role=tab])"

var listener = shortcuts.Listener()

// Whether the switch's key is down. Some browsers click the focused button when it comes up.
var is_switch_down = false

// Whether the parent has used the pointer since they last moved the focus with Tab. A click leaves
// the focus on its control, which mustn't then take the child's press.
var is_pointing = false

var is_tab_down = false

pub fn pointer_down() { (@is_pointing, @is_tab_down) = (true, false) }

pub fn focus_moved() {
  if @is_tab_down { @is_pointing = false }
}

pub fn key_down(event: KeyEvent) {
  // With Ctrl, it leaves the page, and the focus comes back to where it was.
  @is_tab_down = event.key == "Tab" and not event.ctrl
  if is_switch(event) {
    event.prevent_default()
    @is_switch_down = true

    // A child may rest on the switch, which is still one press.
    if not event.repeat { practice.press_switch() }
    return
  }

  if event.key == "Escape" and practice.is_running {
    practice.set_paused(true)
    Window.focus("switch")
  }

  match @listener.press(event, commands) {
    some(:undo) => plan.undo()
    some(:redo) => plan.redo()
    none => {}
  }
}

pub fn key_up(event: KeyEvent) {
  if @is_switch_down { event.prevent_default() }
  (@is_switch_down, @is_tab_down) = (false, false)
}

// Switch interfaces send Space or Enter. While the scan runs, those are the switch wherever the
// focus is. At other times, a button or a menu keeps them if it was reached with Tab.
fn is_switch(event: KeyEvent) -> Bool {
  if screens.current != :trying or event.key is not " " | "Enter" { return false }
  is_held = event.repeat and @is_switch_down
  practice.is_running or is_held or @is_pointing or Window.find(other_control, "id").is_empty()
}
