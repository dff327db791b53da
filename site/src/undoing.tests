// What counts as one step of Undo.
import test_tabs
import ./page_helpers { open_small, totals }

with test_tabs

test "a run of changes to the pace is one undo" {
  tab = open_small()
  tab.type("Length of a step", "30")
  tab.type("Length of a step", "40")
  tab.click("Undo")
  expect totals(tab)[0] == "41.0 s" and tab.is_disabled("Undo")
}
