// What counts as one press of the child's switch, by a key or on the big button.
import ./focus
import ./practice
import ./screens

// A focused control that has its own use for Space or Enter.
const other_control = ":is(button, input[type=checkbox]):focus:not(#switch, [role=tab])"

var is_key_down = false

// The fingers, or the mouse, that went down on the big button and haven't come up.
var pointers = Set<Int>()

// Switch interfaces send Space or Enter. While the scan runs, those are the switch wherever the
// focus is. At other times, a button or a menu keeps them if it was reached with Tab.
pub fn is_switch_key(event: KeyEvent) -> Bool {
  if screens.current != :trying or event.key is not " " | "Enter" { return false }
  is_held = event.repeat and @is_key_down
  practice.is_running
    or is_held
    or focus.is_left_by_a_click
    or Window.find(other_control, "id").is_empty()
}

pub fn switch_key_down(event: KeyEvent) {
  event.prevent_default()
  @is_key_down = true

  // A child may rest on the switch, which is still one press.
  if not event.repeat { practice.press_switch() }
}

pub fn key_up(event: KeyEvent) {
  // Some browsers click the focused button when the key comes up.
  if @is_key_down { event.prevent_default() }
  @is_key_down = false
}

// The button answers as it goes down. A child may use her whole hand, which is one press until all
// of it has lifted.
pub fn touch(event: PointerEvent) {
  if event.button != 0 { return }

  // A context menu may have swallowed this pointer's last release.
  lift(event)
  if @pointers.is_empty() { practice.press_switch() }
  _ = @pointers.add(event.id)
}

pub fn lift(event: PointerEvent) { _ = @pointers.swap_remove(event.id) }

// The button doesn't hear a finger lift while another screen is showing.
pub fn forget_pointers() { @pointers = Set() }

// A click with no pointer is a screen reader's.
pub fn click(click_count: Int) {
  if click_count == 0 { practice.press_switch() }
}
