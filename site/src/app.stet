// A planner for word boards that are scanned with one switch.
import icons { Icon }
import widgets/dialog
import widgets/shortcuts { Command }
import widgets/toasts
import ./plan
import ./views/easel { Easel }
import ./views/findings { Findings }

type Shortcut = undo | redo

const commands: List<Command<Shortcut>> = [
  Command { id: :undo, label: "Undo", keys: "mod+z" },
  Command { id: :redo, label: "Redo", keys: "mod+shift+z" },
]

view Page() {
  var listener = shortcuts.Listener()

  fn hear_key(event: KeyEvent) {
    match @listener.press(event, commands) {
      some(:undo) => plan.undo()
      some(:redo) => plan.redo()
      none => {}
    }
  }

  <div class="app" on.keydown={hear_key(event)}>
    <header class="masthead">
      <h1><img src="/icon.svg" alt=""/>"Switch Scanning Board Planner"</h1>
      <div class="tools">
        <button
          class="ghost icon"
          aria-label="Undo"
          title="Undo"
          disabled={not plan.can_undo}
          on.click={plan.undo()}
        >
          <Icon name={icons.undo_2}/>
        </button>
        <button
          class="ghost icon"
          aria-label="Redo"
          title="Redo"
          disabled={not plan.can_redo}
          on.click={plan.redo()}
        >
          <Icon name={icons.redo_2}/>
        </button>
      </div>
    </header>
    <main class="workbench"><Easel/><Findings/></main>
    <dialog.ConfirmDialog/>
    <toasts.ToastList/>
  </div>
}
