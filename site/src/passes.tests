// "Go through a group twice". These use the example, at 1.5 seconds a step.
import test_tabs { BrowserTab, css, open_blank_tab, open_tab, wait }
import ./page_helpers {
  choose_example, is_inside, open_copy, save_new_board, saved_plan, show_suggestions, totals,
}
import ./rules/whole_plan { example_plan }
import ./trial_helpers { example_step, lit, press_after, score, twice_setting }

with test_tabs

const yellow: List<Text> = ["I", "you", "Mom", "Dad", "teddy", "what"]
const green: List<Text> = ["want", "like", "go", "play", "eat", "drink"]
const copy_from_before_passes = `{"board":{"grid":{"columns":2,"squares":[{"text":"yes","picture":""},{"text":"no","picture":""}]},"paints":["yellow","green"],"order":["yellow","green"],"stars":[],"locks":[]},"phrases":"no x2","pace":{"step_tenths":15,"misses_in_ten":1}}`

fn try_with_twice_setting(phrase: Str, is_on: Bool = true) -> BrowserTab {
  tab = open_tab("/")
  for label in ["Try it", "Say the words aloud"] { tab.click(label) }

  if is_on { tab.click(twice_setting) }
  tab.type("Phrase to try", phrase)
  tab
}

// What's lit in each of the next steps, which has to be the same near its start and its end.
fn lit_in_next_steps(tab: BrowserTab, steps: Int) -> List<Text> {
  var seen = List<Text>()
  for _ in 0..steps {
    wait(50ms)
    seen.push(lit(tab).join(" "))
    wait(example_step - 100ms)
    expect seen.last() == lit(tab).join(" ")
    wait(50ms)
  }

  seen
}

test "an opened group's words are lit twice if the child goes through twice, and else once" {
  is_on = each(true, false)
  tab = try_with_twice_setting("Anything at all", is_on: is_on)
  tab.click("Switch")
  press_after(tab, 0, example_step)
  words = if is_on { yellow + yellow } else { yellow }
  expect lit_in_next_steps(tab, words.size + 2) == words + [yellow.join(" "), green.join(" ")]
}

test "a press in the second pass says the word, and the next opening gets two passes again" {
  tab = try_with_twice_setting("Anything at all")
  tab.click("Switch")
  for waits in [1, 7] { press_after(tab, waits, example_step) }

  expect tab.texts(css(".spoken")) == ["like"] and score(tab) == ["8 waits and 2 presses"]
  expect lit(tab) == yellow
  press_after(tab, 1, example_step)
  expect lit_in_next_steps(tab, 13) == green + green + [yellow.join(" ")]
}

test "a phrase with no misses takes as long with two passes as with one" {
  tab = try_with_twice_setting("I want more", is_on: each(true, false))
  tab.click("Watch it")
  wait(30s)
  expect score(tab) == ["7 waits and 6 presses", "7 waits and 6 presses"]
  expect tab.is_visible("Said it!")
  expect tab.is_visible("That took 15.0 s, in exactly the counted steps.")
}

test "a group that's opened by mistake gets as many passes as any other" {
  (is_on, waits_inside, total) = each((true, 12, 16), (false, 6, 10))
  tab = try_with_twice_setting("Yes", is_on: is_on)
  tab.click("Switch")
  for waits in [0, waits_inside + 4, 0] { press_after(tab, waits, example_step) }

  expect tab.is_visible("Said it!") and score(tab).last() == "{total} waits and 3 presses"
  expect tab.has_text(css(".verdict"), "with 1 stray press ")
}

test "a new board keeps the second pass, and a word that's alone still takes one press" {
  tab = try_with_twice_setting("Anything at all")
  tab.click("Plan")
  save_new_board(tab, "stop\ngo, more, help")
  tab.click("Replace it")
  tab.click("Try it")
  expect tab.is_checked(twice_setting)
  tab.click("Switch")
  press_after(tab, 0, example_step)
  expect tab.texts(css(".spoken")) == ["stop"]
  press_after(tab, 1, example_step)
  expect lit_in_next_steps(tab, 7) == ["go", "more", "help", "go", "more", "help", "stop"]
}

// "yes" is the first of six words in the fifth group.
test "a missed word costs the same in the plan as in a try" {
  (is_on, one_miss, lost, took) = each<(Bool, Text, Text, Text)>(
    (true, "+9.0 s", "+ 6 waits and 0 presses", "16.5 s"),
    (false, "+15.8 s", "+ 10 waits and 1 press", "23.3 s"),
  )

  tab = try_with_twice_setting("Yes", is_on: is_on)
  tab.click("Watch a miss")
  wait(1m)
  expect score(tab)[..2] == ["4 waits and 2 presses", lost]
  expect tab.is_visible("That took {took}, in the counted steps plus the cost of missing.")

  tab.click("Plan")
  expect tab.texts(css(".phrases tbody tr:nth-child(2) > :nth-child(6)")) == [one_miss]
  expect totals(tab)[1..3] == ["389", "206"]
  explanation = if is_on {
    "So does a missed word, since “{twice_setting}” is on in “Try it”. Missing it in both passes costs more."
  } else {
    "After a missed word the scan starts over, and its group has to be opened again."
  }

  expect tab.texts(css(".legend dd")).last()
    == "The most that one missed turn adds. A missed group comes round again. {explanation}"
}

test "a word that's missed in both passes costs opening its group again" {
  tab = try_with_twice_setting("Yes")
  tab.click("Switch")
  for waits in [4, 12 + 4, 0] { press_after(tab, waits, example_step) }

  expect score(tab) == ["4 waits and 2 presses", "+ 16 waits and 1 press", "20 waits and 3 presses"]
}

test "a try stops when the second pass is turned on or off, even by Undo, Redo or another tab" {
  tab = try_with_twice_setting("Yes", is_on: false)
  other = try_with_twice_setting("Yes", is_on: false)
  for (changer, label, is_on) in [
    (tab, twice_setting, true),
    (tab, "Undo", false),
    (tab, "Redo", true),
    (other, twice_setting, false),
  ] {
    tab.click("Switch")
    press_after(tab, 1, example_step)
    expect score(tab)[1] == "1 wait and 1 press"
    changer.click(label)
    expect tab.is_checked(twice_setting) == is_on and other.is_checked(twice_setting) == is_on
    expect tab.is_visible("Press to start") and score(tab)[1] == "0 waits and 0 presses"
  }
}

test "turning the second pass on or off is one step of Undo, even between a slider's changes" {
  tab = try_with_twice_setting("Yes", is_on: false)
  tab.type("Length of a step", "20")
  for _ in 0..2 { tab.click(twice_setting) }

  tab.type("Length of a step", "30")
  for expected in [(false, "20"), (true, "20"), (false, "20"), (false, "15")] {
    tab.click("Undo")
    expect tab.is_checked(twice_setting) == expected.0
      and tab.value("Length of a step") == expected.1
  }

  expect tab.is_disabled("Undo")
}

test "“Go through a group twice” lasts through a reload, and goes into a saved copy" {
  tab = try_with_twice_setting("Yes")
  tab.reload()
  for label in ["Try it", "File", "Save a copy"] { tab.click(label) }

  therapist = open_tab("/", browser: "therapist")
  open_copy(therapist, tab.downloads()[0].text())
  for opened in [tab, open_tab("/"), therapist] {
    opened.click("Try it")
    expect opened.is_checked(twice_setting)
  }
}

test "going back to the example asks first, and then turns off the second pass" {
  tab = try_with_twice_setting("Yes")
  choose_example(tab)
  expect tab.texts(css(".question p"))
    == ["The example will replace your setting for “{twice_setting}”."]
  tab.click("Replace it")
  expect not tab.is_checked(twice_setting) and saved_plan(tab) == example_plan()
}

test "a copy or a saved plan from before “Go through a group twice” has it off" {
  tab = try_with_twice_setting("Yes")
  if each(true, false) {
    open_copy(tab, copy_from_before_passes)
    tab.click("Replace it")
  } else {
    tab.store(:local, "plan", copy_from_before_passes)
  }

  expect tab.texts(css(".stage .word")) == ["yes", "no"] and not tab.is_checked(twice_setting)
}

test "a tab that hears that the second pass was turned on looks for suggestions again" {
  set_time_limit(120s)
  tab = open_tab("/")
  show_suggestions(tab)
  _ = try_with_twice_setting("Yes")
  expect tab.is_visible("Looking for quicker groups…")
  wait(1s)
  expect tab.is_visible(css(".suggestion"))
}

test "“Go through a group twice” works from the keys, once a scan has been paused" {
  tab = try_with_twice_setting("Yes", is_on: false)
  tab.click("Switch")
  for key in ["escape", "shift+tab", "shift+tab", "space"] { tab.press(key) }

  expect tab.is_checked(twice_setting)
    and tab.is_focused(twice_setting)
    and tab.is_visible("Press to start")
}

test "“Go through a group twice” fits a phone, under the length of a step, and works by touch" {
  set_time_limit(120s)
  tab = open_blank_tab()
  tab.add_touch_screen()
  tab.resize(360, 740)
  tab.visit("/")
  for label in ["Try it", "Switch", twice_setting] { tab.tap(label) }

  expect tab.is_checked(twice_setting) and tab.is_visible("Press to start")
  box = tab.bounding_box(css(".slider + label", showing: twice_setting))
  expect is_inside(box, tab.bounding_box(css("[aria-label=Controls]")))
  expect not tab.overflows_horizontally(css("html"))
}
