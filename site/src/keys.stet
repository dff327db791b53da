// The keys that work all over the page.
import widgets/shortcuts { Command }
import ./focus
import ./practice
import ./presses
import ./saving

type Shortcut = undo | redo

const commands: List<Command<Shortcut>> = [
  Command { id: :undo, label: "Undo", keys: "mod+z" },
  Command { id: :redo, label: "Redo", keys: "mod+shift+z" },
]

var listener = shortcuts.Listener()

pub fn key_down(event: KeyEvent) {
  focus.key_down(event)
  if presses.is_switch_key(event) {
    presses.switch_key_down(event)
  } else {
    pause_on_escape(event)
    run_shortcut(event)
  }
}

pub fn key_up(event: KeyEvent) {
  focus.key_up()
  presses.key_up(event)
}

// The focus goes to the switch, so that the child's next press goes on with the scan.
fn pause_on_escape(event: KeyEvent) {
  if event.key == "Escape" and practice.is_running {
    practice.set_paused(true)
    Window.focus("switch")
  }
}

fn run_shortcut(event: KeyEvent) {
  match @listener.press(event, commands) {
    some(:undo) => saving.undo()
    some(:redo) => saving.redo()
    none => {}
  }
}
