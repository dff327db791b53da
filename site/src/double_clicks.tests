// A second click or tap on the spot where a dialog or a menu has just been.
import test_tabs { BrowserTab, css, open_tab, wait }
import ./page_helpers { Hand, choose_example, middle_of, open_touch_screen, saved_plan, words_in }
import ./plan { example_plan }

with test_tabs

// Returns the spot that was hit.
fn Hand.hit_twice(self, tab: BrowserTab, target: Str) -> (F64, F64) {
  spot = middle_of(tab, target)
  @hit(tab, spot)
  wait(120ms)
  @hit(tab, spot)
  spot
}

fn open_comparison(tab: BrowserTab) {
  tab.click(css("[role=tab]", showing: "Suggestions"))
  wait(1s)
  tab.click("Compare: Repaint freely")
}

test "a double click on “Keep my plan” keeps it, and a later click paints" {
  set_time_limit(120s)
  tab = open_tab("/")
  tab.resize(1366, 850)
  tab.click("Edit phrases")
  tab.type("Phrases, one to a line", "help")
  tab.click("Save")
  before = saved_plan(tab)
  choose_example(tab)
  spot = Hand.mouse.hit_twice(tab, "Keep my plan")
  expect words_in(tab, :pink).has("not") and saved_plan(tab) == before

  wait(1s)
  Hand.mouse.hit(tab, spot)
  expect words_in(tab, :yellow).has("not")
}

test "a double tap on Cancel paints nothing" {
  set_time_limit(120s)
  tab = open_touch_screen(820, 1180)
  tab.tap("Edit phrases")
  _ = Hand.finger.hit_twice(tab, "Cancel")
  expect words_in(tab, :blue).has("potty") and tab.is_disabled("Undo")
}

test "a double tap on “Use this” gives the plan that one tap does" {
  set_time_limit(120s)
  tab = open_touch_screen(820, 1100)
  open_comparison(tab)
  tab.tap("Use this")
  after_one = saved_plan(tab)
  wait(1s)
  tab.tap("Undo")

  open_comparison(tab)
  _ = Hand.finger.hit_twice(tab, "Use this")
  expect saved_plan(tab) == after_one
  tab.tap("Undo")
  expect saved_plan(tab) == example_plan()
}
