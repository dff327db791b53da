// Keeps the second half of a double click or tap from what the first half has put in its place.
//
// Stet drops such a click by itself, but only if it's on another control. Nor does it stop the
// pointer going down, which is when the board, the switch and a slider answer.
import browser

// A finger doesn't come down in quite the same place twice. This is in pixels.
const same_spot = 24.0

// `popups` are the dialogs and menus that were open as the pointer went down.
data Press { down: browser.PointerEvent, popups: List<browser.Element> }
data Click { press: Press, is_on_button: Bool, is_in_dialog: Bool }

var latest_press: Press? = none
var recent_click: Click? = none
var is_ignoring = false

// These hear each event before any element does.
pub fn ignore_second_clicks() {
  window.on_pointerdown(event => begin(event), capture: true)
  window.on_touchstart(event => drop_if_ignoring(event), capture: true, passive: false)
  window.on_mousedown(event => drop_if_ignoring(event), capture: true)
  window.on_click(event => finish(event), capture: true)
}

fn begin(down: browser.PointerEvent) {
  @is_ignoring = @recent_click is some(click) and click.is_repeated_by(down)
  @latest_press = Press { down, popups: document.query_selector_all("dialog, [role=dialog]") }
  drop_if_ignoring(down)
}

fn finish(click: browser.PointerEvent) {
  // A click that came from a key has had no press.
  if click.detail == 0 { return }
  press = @latest_press.take() else return
  drop_if_ignoring(click)
  if @is_ignoring { return }

  remember(Click {
    press,
    is_on_button: is_in(click, "button"),
    is_in_dialog: is_in(click, "dialog"),
  })
}

action remember(click: Click) {
  restart if running

  @recent_click = click
  await sleep(500ms)
  @recent_click = none
}

fn Click.is_repeated_by(self, down: browser.PointerEvent) -> Bool {
  // The position comes last, since a test that reads it has to run in Chromium, which is slow.
  (@has_closed_a_popup() or @may_have_asked() or @may_have_brought_a_slider(down))
    and @is_near(down)
}

fn Click.is_near(self, down: browser.PointerEvent) -> Bool {
  first = @press.down
  (down.client_x - first.client_x).hypot(down.client_y - first.client_y) <= same_spot
}

fn Click.has_closed_a_popup(self) -> Bool { @press.popups.any(popup => not popup.is_connected) }

// A dialog that stays open may now be asking another question.
fn Click.may_have_asked(self) -> Bool { @is_on_button and @is_in_dialog }

// A button that scrolls the page, as "Watch it" does, may leave a slider under the finger.
fn Click.may_have_brought_a_slider(self, down: browser.PointerEvent) -> Bool {
  @is_on_button and is_in(down, ".slider")
}

fn is_in(event: Event, selector: Str) -> Bool {
  event.target_element?.closest(selector) is not none
}

fn drop_if_ignoring(event: Event) {
  if not @is_ignoring { return }
  event.prevent_default()
  event.stop_immediate_propagation()
}
