// Whether Space and Enter are the switch, or belong to the control that has the focus.
import test_tabs { BrowserTab, css, open_tab }
import ./page_helpers { open_small, saved_plan, tile }
import ./rules/whole_plan { example_plan }
import ./trial_helpers { score, try_stop_help, twice_setting }

with test_tabs

// A test has no volume key, so F2 stands in for it.
test "after the parent has touched a key, the child's switch starts the scan and undoes nothing" {
  set_time_limit(120s)
  tab = open_tab("/")
  for target in [tile("more"), tile("stop"), "Try it", "Undo"] { tab.click(target) }

  tab.press(each("shift", "alt", "ctrl", "escape", "down", "F2"))
  tab.press(each("space", "enter"))
  expect saved_plan(tab).board == example_plan().board.painted([26], :yellow)
  expect tab.is_visible("Pause")
}

test "after the parent has touched a key, the child's switch leaves the clicked setting on" {
  tab = open_tab("/")
  for label in ["Try it", twice_setting] { tab.click(label) }

  tab.press(each("shift", "alt", "ctrl", "escape", "down", "F2"))
  tab.press(each("space", "enter"))
  expect tab.is_checked(twice_setting) and tab.is_visible("Pause")
}

test "a setting that's reached with Tab takes Space, and no scan starts" {
  set_time_limit(120s)
  tab = open_tab("/")
  for label in ["Try it", "Length of a step"] { tab.click(label) }

  for key in ["tab", "space"] { tab.press(key) }

  expect tab.is_checked(twice_setting) and tab.is_visible("Press to start")
}

// Keys that take the focus to no other control. The last two leave the page.
const idle_keys: List<Text> = [
  "shift", "alt", "ctrl", "meta", "F2", "a", "ctrl+q", "up", "down",
  "left", "right", "home", "end", "pagedown", "backspace", "escape", "alt+tab", "ctrl+tab",
]

fn try_with_steps_to_undo() -> BrowserTab {
  tab = open_small()
  for label in ["Columns", "Rows", "Try it"] { tab.click(label) }

  tab
}

test "whatever the parent last clicked, and whatever keys they've touched, a press is the switch" {
  set_time_limit(120s)
  clicks = each<List<Text>>(
    ["Say the words aloud"],
    [twice_setting],
    ["Switch", twice_setting],
    ["Undo"],
    ["Undo", "Undo", "Redo"],
    ["File"],
    ["File", "File"],
    ["File", "Save a copy"],
    ["File", "Go back to the example", "Replace it"],
    ["File", "Go back to the example", "Keep my plan"],
    ["Switch", "File", "Go back to the example", "Keep my plan"],
    ["Switch", "Pause"],
    ["Switch", "Pause", "Say the words aloud"],
    ["Switch", "Start over"],
  )

  tab = try_with_steps_to_undo()
  for label in clicks { tab.click(label) }

  for key in each(List<Text>(), idle_keys) { tab.press(key) }

  (saved, is_aloud) = (tab.stored(:local, "plan"), tab.is_checked("Say the words aloud"))
  tab.press(each("space", "enter"))
  expect tab.is_visible("Pause")
  expect (tab.stored(:local, "plan"), tab.is_checked("Say the words aloud")) == (saved, is_aloud)
}

test "any control that's reached with Tab keeps Space, whatever keys are touched next" {
  set_time_limit(120s)
  control = each("Undo", "File", twice_setting, "Say the words aloud", "Watch it", "Watch a miss")
  key = each("tab", "shift+tab")
  tab = try_with_steps_to_undo()
  tab.click(if key == "tab" { "Try it" } else { "Say the words aloud" })
  for _ in 0..20 {
    tab.press(key)
    if tab.is_focused(control) { break }
  }

  for idle in idle_keys { tab.press(idle) }

  before = tab.screen()
  tab.press("space")
  expect tab.screen() != before and tab.texts(css("#switch")) != ["Press"]
}

test "in a menu that was opened with a click, a button that's reached with Tab keeps Space" {
  tab = try_with_steps_to_undo()
  tab.click("File")
  for key in ["tab", "tab", "tab", "space"] { tab.press(key) }

  expect tab.is_visible("Replace your plan?")
}

test "resting on the switch is one press" {
  tab = try_stop_help()
  tab.press("space")
  tab.key_down("space")
  for _ in 0..5 { tab.key_repeat("space") }

  tab.key_up("space")
  expect score(tab)[1] == "0 waits and 1 press"
}

test "the switch works wherever the focus is, but a resting page's buttons keep their keys" {
  tab = try_stop_help()
  tab.press_in("Length of a step", "space")
  tab.press_in("Pause", "space")
  expect score(tab)[1] == "0 waits and 1 press" and tab.is_visible("Pause")
  for key in ["escape", "tab", "enter"] { tab.press(key) }

  expect tab.is_visible("Press to start")
}

test "after the parent has clicked Undo, the child's switch starts the scan and undoes nothing" {
  tab = open_small()
  for label in ["Columns", "Rows", "Try it", "Undo"] { tab.click(label) }

  saved = tab.stored(:local, "plan")
  tab.press("space")
  expect tab.stored(:local, "plan") == saved and tab.is_visible("Pause")
}

test "a control that's worked from the keyboard keeps the focus" {
  tab = try_stop_help()
  tab.press("shift+tab")
  tab.press("space")
  expect tab.is_focused("Say the words aloud") and not tab.is_checked("Say the words aloud")
}

test "after Escape, the child's press goes on with the scan wherever the focus was" {
  tab = try_stop_help()
  for label in ["Switch", "Say the words aloud"] { tab.click(label) }

  tab.press("escape")
  tab.press("space")
  expect tab.is_visible("Pause") and not tab.is_checked("Say the words aloud")
}
