import test_tabs { css, open_blank_tab, open_tab }
import ./page_helpers { open_copy, open_small, totals }

with test_tabs

fn saved_copy() -> Text {
  tab = open_small()
  tab.click("File")
  tab.click("Save a copy")
  tab.downloads()[0].text()
}

test "a copy opens in another browser, as often as it's chosen, and can be undone" {
  text = saved_copy()
  tab = open_tab("/", browser: "therapist")
  for _ in 0..2 {
    open_copy(tab, text)
    expect totals(tab) == ["41.0 s", "13", "15", "0.0 s"]
    tab.click("Undo")
    expect totals(tab)[1] == "389"
  }
}

test "a file that breaks a board's rules is refused" {
  set_time_limit(120s)
  (from, to) = each(
    (`"order":["yellow",`, `"order":[`),
    (`"order":["yellow",`, `"order":["yellow","yellow",`),
    (`"order":["yellow",`, `"order":["yellow","red",`),
    (`"stars":[]`, `"stars":[4]`),
    (`"stars":[]`, `"stars":[-1]`),
    (`"stars":[]`, `"stars":[1,1]`),
    (`"locks":[]`, `"locks":["red"]`),
    (`"locks":[]`, `"locks":["blue","blue"]`),
    (`"text":"go"`, `"text":"Stop"`),
    (`"columns":3`, `"columns":4`),
    (`"step_tenths":20`, `"step_tenths":0`),
    (`"passes":"once"`, `"passes":"thrice"`),
    (`{`, `<`),
  )
  text = saved_copy()
  expect text.contains(from)
  tab = open_tab("/", browser: "therapist")
  open_copy(tab, text.replace(from, to))
  expect tab.is_visible("That file isn’t a plan from this page, so nothing has changed.")
  expect totals(tab)[1] == "389"
}

test "going back to the example can be undone" {
  set_time_limit(120s)
  tab = open_small()
  expect not tab.is_visible(css(".welcome"))
  tab.click("File")
  tab.click("Go back to the example")
  tab.click("Replace it")
  expect totals(tab)[1] == "389" and tab.is_visible(css(".welcome"))
  expect tab.has_text(css("body"), "until you close or reload this page")
  tab.click("Undo")
  expect totals(tab)[1] == "13"
}

test "the parent is told if the saved plan can't be read" {
  tab = open_blank_tab()
  tab.store(:local, "plan", "scribble")
  tab.visit("/")
  expect tab.is_visible("The plan that was saved here can’t be read, so this is the example.")
}

test "the parent is told if a change can't be saved" {
  tab = open_small()
  tab.set_storage_full(true)
  tab.click("Columns")
  expect tab.has_text(css(".alert"), "couldn’t save")
}

test "changes that couldn't be saved stay on the page, and can be undone one at a time" {
  tab = open_small()
  tab.set_storage_full(true)
  tab.click("Columns")
  repainted = totals(tab)
  tab.type("Length of a step", "40")
  expect totals(tab)[1] == repainted[1] and totals(tab)[0] != repainted[0]
  tab.click("Undo")
  expect totals(tab) == repainted
}
