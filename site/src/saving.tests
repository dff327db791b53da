// What counts as one step of Undo.
import test_tabs { open_tab }
import ./page_helpers { open_small, totals }

with test_tabs

test "a run of changes to the pace is one undo" {
  tab = open_small()
  tab.type("Length of a step", "30")
  tab.type("Length of a step", "40")
  tab.click("Undo")
  expect totals(tab)[0] == "41.0 s" and tab.is_disabled("Undo")
}

test "Undo goes back 200 steps, and no further" {
  set_time_limit(480s)
  tab = open_tab("/")
  for _ in 0..101 {
    for label in ["Columns", "Rows"] { tab.click(label) }
  }

  for _ in 0..200 {
    expect not tab.is_disabled("Undo")
    tab.click("Undo")
  }

  expect tab.is_disabled("Undo") and totals(tab)[1] == "389"
}

test "a slider's step of Undo ends with a Redo, unless there's nothing to redo" {
  (keys, after_undo) =
    each<(List<Text>, Text)>((["ctrl+shift+z"], "20"), (["ctrl+z", "ctrl+shift+z"], "30"))
  tab = open_small()
  tab.type("Length of a step", "30")
  for key in keys { tab.press_in("Plan", key) }

  tab.type("Length of a step", "40")
  tab.click("Undo")
  expect tab.value("Length of a step") == after_undo
}

test "after another tab's change, a slider begins a new step of Undo" {
  tab = open_small()
  tab.type("Length of a step", "30")
  open_tab("/").click("Columns")
  tab.type("Length of a step", "40")
  tab.click("Undo")
  expect tab.value("Length of a step") == "30" and tab.is_disabled("Undo")
}
