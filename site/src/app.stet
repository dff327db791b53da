// A planner for word boards that are scanned with one switch.
import widgets/dialog
import widgets/tabs
import widgets/toasts
import ./double_clicks
import ./focus
import ./keys
import ./screens
import ./views/easel { Easel }
import ./views/findings { Findings }
import ./views/masthead { Masthead }
import ./views/print_screen { BoardPaper, PrintScreen }
import ./views/try_screen { TryScreen }
import ./voice { BrowserVoice, Voice }

with Voice = BrowserVoice {}

view Page() {
  <div
    class="app"
    on.mount={double_clicks.ignore_second_clicks()}
    on.keydown={keys.key_down(event)}
    on.keyup={keys.key_up(event)}
    on.focusin={focus.moved()}
    on.pointerdown={focus.pointer_down()}
  >
    <Masthead/>
    <main>
      <tabs.Panel id="screens">
        match screens.current {
          :planning => <div class="workbench"><Easel/><Findings/></div>
          :trying => <TryScreen/>
          :printing => <PrintScreen/>
        }
      </tabs.Panel>
    </main>
    // The browser's own Print command works from any screen.
    if screens.current != :printing { <div class="paper-only"><BoardPaper/></div> }
    <dialog.ConfirmDialog/>
    <toasts.ToastList/>
  </div>
}
