// A second click or tap on the spot where a dialog or a menu has just been.
import test_tabs { BrowserTab, css, open_blank_tab, open_tab, wait }
import ./page_helpers {
  Hand, choose_example, middle_of, open_touch_screen, save_phrases, saved_plan, show_suggestions,
  store_plan, words_in,
}
import ./rules/steps { Pace }
import ./rules/whole_plan { Plan, example_plan }

with test_tabs

// Returns the spot that was hit.
fn Hand.hit_twice(self, tab: BrowserTab, target: Str) -> (F64, F64) {
  spot = middle_of(tab, target)
  @hit(tab, spot)
  wait(120ms)
  @hit(tab, spot)
  spot
}

fn open_comparison(tab: BrowserTab) {
  show_suggestions(tab)
  tab.click("Compare: Repaint freely")
}

test "a double click on “Keep my plan” keeps it, and a later click paints" {
  set_time_limit(120s)
  tab = open_tab("/")
  tab.resize(1366, 850)
  save_phrases(tab, "help")
  before = saved_plan(tab)
  choose_example(tab)
  spot = Hand.mouse.hit_twice(tab, "Keep my plan")
  expect words_in(tab, :pink).has("not") and saved_plan(tab) == before

  wait(1s)
  Hand.mouse.hit(tab, spot)
  expect words_in(tab, :yellow).has("not")
}

test "a double tap on Cancel paints nothing" {
  set_time_limit(120s)
  tab = open_touch_screen(820, 1180)
  tab.tap("Edit phrases")
  _ = Hand.finger.hit_twice(tab, "Cancel")
  expect words_in(tab, :blue).has("potty") and tab.is_disabled("Undo")
}

test "a double tap on “Use this” gives the plan that one tap does" {
  set_time_limit(120s)
  tab = open_touch_screen(820, 1100)
  open_comparison(tab)
  tab.tap("Use this")
  after_one = saved_plan(tab)
  wait(1s)
  tab.tap("Undo")

  open_comparison(tab)
  _ = Hand.finger.hit_twice(tab, "Use this")
  expect saved_plan(tab) == after_one
  tab.tap("Undo")
  expect saved_plan(tab) == example_plan()
}

// Every dialog and menu, and each state in which a dialog's button does something else.
type Scene =
  | menu
  | phrases
  | typed_phrases
  | discarding
  | new_board
  | replacing
  | replacing_during_a_trial
  | replacing_what_has_changed
  | comparison

fn Scene.open(self, size: (Int, Int), browser: Str) -> BrowserTab {
  tab = open_blank_tab(browser: browser)
  tab.resize(size.0, size.1)
  store_plan(tab, Plan { ..example_plan(), pace: Pace { step_tenths: 20 } })
  tab.visit("/")
  match self {
    :menu => tab.click("File")
    :phrases | :typed_phrases | :discarding => {
      tab.click("Edit phrases")
      if self != :phrases { tab.type("Phrases, one to a line", "hug") }
      if self == :discarding { tab.press("escape") }
    }
    :new_board => {
      tab.click("New board")
      tab.type("Words", "yes, no")
    }
    :replacing | :replacing_during_a_trial | :replacing_what_has_changed => {
      if self == :replacing_during_a_trial { tab.click("Try it") }
      choose_example(tab)
      if self == :replacing_what_has_changed {
        store_plan(tab, Plan { ..example_plan(), phrases: "hug" })
      }
    }
    :comparison => open_comparison(tab)
  }

  wait(1s)
  tab
}

fn outcome(tab: BrowserTab) -> (Plan, Int, Text) {
  wait(2s)
  (saved_plan(tab), tab.downloads().size, tab.screen())
}

test "two clicks or taps on any button of a dialog or a menu do just what one does" {
  set_time_limit(120s)
  (scene, button) = each<(Scene, Text)>(
    (:menu, "File"),
    (:menu, "Save a copy"),
    (:menu, "Go back to the example"),
    (:phrases, "Cancel"),
    (:typed_phrases, "Save"),
    (:typed_phrases, "Cancel"),
    (:discarding, "Discard"),
    (:discarding, "Keep typing"),
    (:new_board, "Save"),
    (:replacing, "Keep my plan"),
    (:replacing, "Replace it"),
    (:replacing, "Save a copy and replace it"),
    (:replacing_during_a_trial, "Keep my plan"),
    (:replacing_what_has_changed, "Replace it"),
    (:comparison, "Close"),
    (:comparison, "Use this"),
    (:comparison, css("dialog th button", showing: "Now")),
  )

  (hand, size) = each((Hand.mouse, (1366, 850)), (Hand.finger, (390, 664)))
  once = scene.open(size, "once")
  hand.hit(once, middle_of(once, button))
  expected = outcome(once)

  twice = scene.open(size, "twice")
  _ = hand.hit_twice(twice, button)
  expect outcome(twice) == expected
}

// A click outside the comparison closes it, so that can be made over any kind of control.
test "whatever was behind a dialog ignores just a second hit that's both soon and near" {
  set_time_limit(120s)
  hand = each(Hand.all)
  control = each<Text>(css("#square-6"), "Misses for every 10 presses", "Edit phrases")
  tab = open_touch_screen(1700, 1200)
  spot = middle_of(tab, control)
  for (delay, across, is_ignored) in [
    (0ms, 0.0, true),
    (450ms, 12.0, true),
    (550ms, 0.0, false),
    (0ms, 40.0, false),
  ] {
    store_plan(tab, example_plan())
    tab.reload()
    open_comparison(tab)
    wait(1s)
    hand.hit(tab, spot)
    wait(delay)
    expect not tab.is_visible(css("dialog"))
    hand.hit(tab, (spot.0 + across, spot.1))
    expect (saved_plan(tab) == example_plan() and not tab.is_visible(css("dialog"))) == is_ignored
  }
}

test "quick clicks that close nothing all count" {
  set_time_limit(120s)
  tab = open_tab("/")
  for label in ["Columns", "Rows", "Columns"] { tab.click(label) }

  _ = each(Hand.all).hit_twice(tab, "Undo")
  tab.click("Undo")
  expect tab.is_disabled("Undo")
}
