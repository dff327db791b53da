// Pressing the big switch by touch. These use the example, at 1.5 seconds a step.
import test_tabs { BrowserTab, css, wait }
import ./page_helpers { open_touch_screen }

with test_tabs

const step = 1500ms

fn open_trial(phrase: Str) -> BrowserTab {
  tab = open_touch_screen(820, 1180)
  for label in ["Try it", "Say the words aloud"] { tab.tap(label) }

  tab.type("Phrase to try", phrase)
  tab
}

fn this_try(tab: BrowserTab) -> Text { tab.texts(css(".taken dd"))[0] }

fn press_with_two_fingers(tab: BrowserTab) {
  tab.finger_down("Switch", 50.0, 70.0, finger: 1)
  wait(40ms)
  tab.finger_down("Switch", 90.0, 70.0, finger: 2)
  for finger in [1, 2] { tab.finger_up(finger: finger) }
}

test "a child who presses with two fingers says “no”, and not “yes”" {
  set_time_limit(120s)
  tab = open_trial("No")
  press_with_two_fingers(tab)
  expect tab.count(css(".lit")) == 6 and this_try(tab) == "0 waits and 0 presses"

  wait(step * 4 + step / 2)
  press_with_two_fingers(tab)
  expect tab.texts(css(".lit .word")) == ["yes"] and tab.count(css(".spoken")) == 0
  expect this_try(tab) == "4 waits and 1 press"

  wait(step + step / 2)
  press_with_two_fingers(tab)
  expect tab.is_visible("Said it!") and this_try(tab) == "5 waits and 2 presses"
}

test "a finger on the board doesn't block the switch, and nor does one that has slid off it" {
  set_time_limit(120s)
  tab = open_trial("Anything at all")
  tab.tap("Switch")
  tab.finger_down(css(".stage .board"), 30.0, 30.0, finger: 1)
  tab.finger_down("Switch", 70.0, 70.0, finger: 2)
  for finger in [2, 1] { tab.finger_up(finger: finger) }

  expect this_try(tab) == "0 waits and 1 press"
  tab.finger_down("Switch", 70.0, 70.0)
  tab.finger_move("Switch", 300.0, 70.0)
  tab.finger_up()
  expect this_try(tab) == "0 waits and 2 presses"
  tab.tap("Switch")
  expect this_try(tab) == "0 waits and 3 presses"
}

test "two quick taps are two presses" {
  set_time_limit(120s)
  tab = open_trial("Anything at all")
  for _ in 0..3 { tab.tap("Switch") }

  expect tab.texts(css(".spoken")) == ["I"] and this_try(tab) == "0 waits and 2 presses"
}
