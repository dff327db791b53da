// Pressing the big switch by touch.
import test_tabs { BrowserTab, css, wait }
import ./page_helpers { open_touch_screen }
import ./trial_helpers { example_step, score, try_stop_help }

with test_tabs

// This uses the example.
fn try_on_a_tablet(phrase: Str) -> BrowserTab {
  tab = open_touch_screen(820, 1180)
  for label in ["Try it", "Say the words aloud"] { tab.tap(label) }

  tab.type("Phrase to try", phrase)
  tab
}

fn this_try(tab: BrowserTab) -> Text { tab.texts(css(".taken dd"))[0] }

fn press_with_two_fingers(tab: BrowserTab) {
  tab.finger_down("Switch", 50.0, 70.0, finger: 1)
  wait(40ms)
  tab.finger_down("Switch", 90.0, 70.0, finger: 2)
  for finger in [1, 2] { tab.finger_up(finger: finger) }
}

test "a child who presses with two fingers says “no”, and not “yes”" {
  set_time_limit(120s)
  tab = try_on_a_tablet("No")
  press_with_two_fingers(tab)
  expect tab.count(css(".lit")) == 6 and this_try(tab) == "0 waits and 0 presses"

  wait(example_step * 4 + example_step / 2)
  press_with_two_fingers(tab)
  expect tab.texts(css(".lit .word")) == ["yes"] and tab.count(css(".spoken")) == 0
  expect this_try(tab) == "4 waits and 1 press"

  wait(example_step + example_step / 2)
  press_with_two_fingers(tab)
  expect tab.is_visible("Said it!") and this_try(tab) == "5 waits and 2 presses"
}

test "a finger on the board doesn't block the switch, and nor does one that has slid off it" {
  set_time_limit(120s)
  tab = try_on_a_tablet("Anything at all")
  tab.tap("Switch")
  tab.finger_down(css(".stage .board"), 30.0, 30.0, finger: 1)
  tab.finger_down("Switch", 70.0, 70.0, finger: 2)
  for finger in [2, 1] { tab.finger_up(finger: finger) }

  expect this_try(tab) == "0 waits and 1 press"
  tab.finger_down("Switch", 70.0, 70.0)
  tab.finger_move("Switch", 300.0, 70.0)
  tab.finger_up()
  expect this_try(tab) == "0 waits and 2 presses"
  tab.tap("Switch")
  expect this_try(tab) == "0 waits and 3 presses"
}

test "two quick taps are two presses" {
  set_time_limit(120s)
  tab = try_on_a_tablet("Anything at all")
  for _ in 0..3 { tab.tap("Switch") }

  expect tab.texts(css(".spoken")) == ["I"] and this_try(tab) == "0 waits and 2 presses"
}

// The mouse is like a finger, except that its release goes to whatever it's over.
table Pointer | x: F64 | is_on_switch: Bool {
  thumb       | 50.0   | true
  index       | 90.0   | true
  mouse       | 70.0   | true
  resting     | 30.0   | false
}

type Parting = lifted | slid_off | interrupted

fn Pointer.put_down(self, tab: BrowserTab) {
  target = if @is_on_switch { "Switch" } else { css(".stage .board") }
  if self == :mouse {
    tab.point_at(target, @x, 70.0)
    tab.pointer_down()
  } else {
    tab.finger_down(target, @x, 70.0, finger: Int(self) + 1)
  }
}

fn Pointer.slide_off(self, tab: BrowserTab) {
  if self == :mouse {
    tab.point_at("Switch", 300.0, 70.0)
  } else {
    tab.finger_move("Switch", 300.0, 70.0, finger: Int(self) + 1)
  }
}

fn Pointer.lift(self, tab: BrowserTab) {
  if self == :mouse { tab.pointer_up() } else { tab.finger_up(finger: Int(self) + 1) }
}

// Each bit of `order` says which of two pointers goes down or comes up next.
test "in any order of touching and lifting, there's a press just when the bare switch is touched" {
  set_time_limit(120s)
  (other, parting) = each<(Pointer, Parting)>(
    (:index, :lifted),
    (:index, :slid_off),
    (:index, :interrupted),
    (:mouse, :slid_off),
    (:resting, :lifted),
  )

  tab = try_on_a_tablet("Anything at all")
  tab.tap("Switch")
  var presses = 0
  for order in 0..16 {
    var held = Set<Pointer>()
    for bit in 0..4 {
      pointer = if (order >> bit) & 1 == 0 { Pointer.thumb } else { other }
      if held.has(pointer) {
        _ = held.swap_remove(pointer)
        pointer.lift(tab)
      } else {
        if pointer.is_on_switch and not held.any(down => down.is_on_switch) { presses += 1 }
        _ = held.add(pointer)
        pointer.put_down(tab)
      }

      expect this_try(tab) == "0 waits and {presses.with_noun("press", "presses")}"
    }

    if parting == :interrupted and not held.is_empty() {
      tab.cancel_touch()
      continue
    }

    for pointer in held {
      if parting == :slid_off { pointer.slide_off(tab) }
      pointer.lift(tab)
    }
  }
}

test "a tap on the switch is one press" {
  set_time_limit(120s)
  tab = try_stop_help()
  tab.tap("Switch")
  tab.tap("Switch")
  expect score(tab)[1] == "0 waits and 1 press"
}

test "a finger that lifts while another screen is showing doesn't block the switch" {
  set_time_limit(120s)
  tab = try_on_a_tablet("Anything at all")
  tab.finger_down("Switch", 70.0, 70.0)
  tab.click("Plan")
  tab.finger_up()
  for label in ["Try it", "Switch"] { tab.click(label) }

  expect tab.is_visible("Pause")
}
