// Whether Space and Enter are the switch, or belong to the control that has the focus.
import test_tabs { BrowserTab, open_tab }
import ./page_helpers { saved_plan, tile }
import ./plan { example_plan }

with test_tabs

const setting = "Go through a group twice"

test "after the parent has touched a key, the child's switch starts the scan and undoes nothing" {
  tab = open_tab("/")
  for target in [tile("more"), tile("stop"), "Try it", "Undo"] { tab.click(target) }

  tab.press(each("shift", "alt", "ctrl", "escape", "down", "AudioVolumeUp"))
  tab.press(each("space", "enter"))
  expect saved_plan(tab).board == example_plan().board.painted([26], :yellow)
  expect tab.is_visible("Pause")
}

test "nor does it turn off the setting that the parent has just clicked" {
  tab = open_tab("/")
  for label in ["Try it", setting] { tab.click(label) }

  tab.press(each("shift", "alt", "ctrl", "escape", "down", "AudioVolumeUp"))
  tab.press(each("space", "enter"))
  expect tab.is_checked(setting) and tab.is_visible("Pause")
}

test "a setting that's reached with Tab takes Space, and no scan starts" {
  tab = open_tab("/")
  for label in ["Try it", "Length of a step"] { tab.click(label) }

  for key in ["tab", "space"] { tab.press(key) }

  expect tab.is_checked(setting) and tab.is_visible("Press to start")
}
