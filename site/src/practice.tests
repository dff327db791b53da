import test_tabs { BrowserTab, css, open_tab, wait }
import ./page_helpers { is_inside, marked, open_example, open_small }
import ./trial_helpers { example_step, lit, press_after, score, small_step, try_stop_help }

with test_tabs, Voice = Listener {}

data Listener { heard: List<Text> = [] }

Listener is Voice {
  fn say(edit self, text: Str) { @heard.push(text) }
}

// Every word in the message, whether it's said, still to say or missing.
fn message(tab: BrowserTab) -> List<Text> {
  tab.texts(css(".message .spoken, .message .unspoken, .message s"))
}

fn switch_and_verdict(tab: BrowserTab) -> List<Text> { tab.texts(css("#switch, .verdict")) }

test "the highlight steps through the groups, and then through a group's words" {
  tab = try_stop_help()
  expect lit(tab) == []
  tab.click("Switch")
  wait(1900ms)
  expect lit(tab) == ["I", "want", "more"]
  wait(200ms)
  expect lit(tab) == ["go", "stop"]

  // A press begins a whole step, however late it came.
  wait(1500ms)
  tab.click("Switch")
  wait(1900ms)
  expect lit(tab) == ["go"]
  wait(200ms)
  expect lit(tab) == ["stop"]
  wait(2s)
  expect lit(tab) == ["I", "want", "more"]
}

test "the message and the board show which word comes next" {
  tab = try_stop_help()
  expect tab.texts(css(".wanted .word")) == ["stop"]
  tab.press("space")
  for waits in [1, 1] { press_after(tab, waits, small_step) }

  expect tab.texts(css(".wanted .word")) == ["help"]
  expect (tab.texts(css(".spoken")), tab.texts(css(".unspoken"))) == (["stop"], ["help"])
}

test "a try with no misses takes the steps and the time that the plan shows" {
  tab = try_stop_help()
  tab.press("space")
  for waits in [1, 1, 2] { press_after(tab, waits, small_step) }

  expect tab.texts(css(".spoken")) == ["stop", "help"]
  expect score(tab) == ["4 waits and 3 presses", "4 waits and 3 presses"]
  expect tab.is_visible("That took 11.0 s, in exactly the counted steps.")

  // A bounce of the switch leaves the result alone.
  tab.press("space")
  wait(10s)
  expect score(tab)[1] == "4 waits and 3 presses" and lit(tab) == []
}

test "a missed word adds the time that the plan shows for one miss" {
  tab = try_stop_help()
  tab.click("Watch a miss")
  wait(30s)
  expect score(tab) == ["4 waits and 3 presses", "+ 3 waits and 1 press", "7 waits and 4 presses"]
  expect tab.is_visible("That took 18.0 s, in the counted steps plus the cost of missing.")
}

test "the switch doesn't disturb a demonstration" {
  tab = try_stop_help()
  tab.click("Watch it")
  tab.press("space")
  expect tab.is_visible("Wait…")
  wait(2500ms)
  expect tab.is_visible("Now!")
  wait(30s)
  expect tab.is_visible("That took 11.0 s, in exactly the counted steps.")
}

test "a wrong word is said, and is owned up to" {
  tab = try_stop_help()
  tab.press("enter")
  for waits in [2, 1, 1, 2] { press_after(tab, waits, small_step) }

  expect tab.texts(css(".spoken")) == ["help", "stop", "help"]
  expect tab.is_visible("That took 16.0 s, with 1 stray press that the count can’t foresee.")
}

test "Escape or leaving the tab pauses, and going on costs no press" {
  tab = try_stop_help()
  tab.press("space")
  wait(2100ms)
  tab.press("escape")
  wait(1m)
  tab.press("space")
  wait(2100ms)
  tab.hide()
  wait(1m)
  tab.show()
  expect score(tab)[2] == "2 waits and 0 presses" and tab.is_visible("Press to go on")
}

test "a scan doesn't go on behind the question about replacing the plan" {
  tab = try_stop_help()
  for label in ["Switch", "File", "Go back to the example"] { tab.click(label) }

  wait(1m)
  tab.press("escape")
  expect score(tab)[1] == "0 waits and 0 presses" and tab.is_visible("Press to go on")
}

test "a try ends when its screen is left, its phrase is changed or the board is repainted" {
  tab = try_stop_help()
  tab.press("space")
  tab.click("Plan")
  tab.click("Try it")
  expect tab.is_visible("Press to start")

  tab.click("Switch")
  tab.type("Phrase to try", "want more")
  expect tab.is_visible("Press to start") and score(tab)[0] == "3 waits and 4 presses"

  tab.press("space")
  expect tab.is_visible("Pause")
  open_tab("/").click("Columns")
  expect tab.is_visible("Press to start") and score(tab)[0] == "2 waits and 3 presses"
}

test "with no phrases, the child can say anything" {
  tab = open_small("")
  tab.click("Try it")
  tab.press("space")
  for waits in [0, 0, 2] { press_after(tab, waits, small_step) }

  expect tab.texts(css(".spoken")) == ["I", "help"] and score(tab) == ["2 waits and 3 presses"]
}

test "each chosen word is said aloud, unless that's turned off" {
  tab = try_stop_help()
  tab.click("Watch it")
  wait(7s)
  tab.click("Say the words aloud")
  wait(30s)
  expect tab.texts(css(".spoken")) == ["stop", "help"] and Voice.heard == ["stop"]
}

test "a word that isn't on the board keeps its place in the message, and isn't said" {
  tab = open_example("I don't want more")
  tab.click("Try it")
  expect message(tab) == ["I", "don't", "want", "more"] and marked(tab, ".message") == ["don't"]

  tab.click("Watch it")
  wait(30s)
  expect Voice.heard == ["I", "want", "more"]
  expect message(tab) == ["I", "don't", "want", "more"] and marked(tab, ".message") == ["don't"]
  expect switch_and_verdict(tab) == [
    "Said part of it",
    "That took 15.0 s, in exactly the counted steps. Not on the board, and so not said: “don't”.",
  ]
}

test "an emoji that has no square is a missing word" {
  tab = open_example("I ⛔ want more x3\nI want more x12\n🧃 x9")
  expect tab.texts(css(".phrases tbody tr > :nth-child(2)")) == ["×3", "×12", "×9"]
  expect marked(tab, ".phrases") == ["⛔", "🧃"] and tab.is_visible("Add “🧃”")

  tab.click("Try “I ⛔ want more”")
  tab.click("Watch it")
  wait(30s)
  expect message(tab) == ["I", "⛔", "want", "more"]
    and switch_and_verdict(tab)[0] == "Said part of it"
}

test "a child says the rest of a phrase in the counted steps" {
  tab = open_example("I don't want more")
  tab.click("Try it")
  tab.click("Switch")
  for waits in [0, 0, 1, 0, 4, 2] { press_after(tab, waits, example_step) }

  expect score(tab) == ["7 waits and 6 presses", "7 waits and 6 presses"]
  expect switch_and_verdict(tab)[0] == "Said part of it"
}

test "a missing word is marked each time that it comes, and named once" {
  tab = open_example("please help me please")
  tab.click("Try it")
  tab.click("Watch a miss")
  wait(1m)
  expect message(tab) == ["please", "help", "me", "please"]
  expect marked(tab, ".message") == ["please", "me", "please"]
  expect score(tab)[2] == "18 waits and 3 presses"
  expect switch_and_verdict(tab)[1]
    .ends_with("missing. Not on the board, and so not said: “please” and “me”.")
}

test "the verdict shortens a long list of missing words" {
  tab = open_small("One two one help three four five")
  tab.click("Try it")
  tab.click("Watch it")
  wait(30s)
  expect switch_and_verdict(tab)[1].ends_with(" not said: “One”, “two”, “three” and 2 others.")
}

test "once its missing word has been added, a phrase is said in full" {
  tab = open_example("I don't want more")
  tab.click("Add “don't”")
  tab.click("Try it")
  tab.click("Watch it")
  wait(30s)
  expect message(tab) == ["I", "don't", "want", "more"] and marked(tab, ".message") == []
  expect score(tab)[1] == "12 waits and 7 presses"
  expect switch_and_verdict(tab) == ["Said it!", "That took 23.3 s, in exactly the counted steps."]
}

// The small board has the first three.
type Term = want | stop | help | juice | now
type Terms = List<Term> where it.size <= 2
type Fumbles = List<Bool> where it.size <= 8

// The child presses or waits at random for a while, and then presses whenever her word is lit.
test "any try shows the whole phrase, and takes credit only for what was said" (
  before: Terms,
  after: Terms,
  fumbles: Fumbles,
) {
  set_time_limit(120s)
  words: List<Text> = (before + [Term.stop] + after).map(term => copy term.name)
  missing = words.filter(word => word is "juice" | "now")
  var to_say = words.filter(word => not missing.has(word)), steps = 0

  tab = open_small(words.join(" "))
  tab.click("Try it")
  expect message(tab) == words and marked(tab, ".message") == missing
  tab.click("Switch")
  while not to_say.is_empty() {
    heard = Voice.heard.size
    is_pressing = fumbles.get(steps) else lit(tab).has(to_say[0])
    if is_pressing { tab.press("space") } else { wait(2s) }
    steps += 1
    word = Voice.heard.get(heard) else continue
    if word == to_say[0] { _ = to_say.remove(0) }

    expect comes_in_order(words, message(tab)) and marked(tab, ".message") == missing
    expect tab.texts(css(".spoken")) == Voice.heard and tab.texts(css(".unspoken")) == to_say
    expect (switch_and_verdict(tab)[0] == "Said it!") == comes_in_order(words, Voice.heard)
  }

  for word in words {
    expect switch_and_verdict(tab)[1].contains("“{word}”") == missing.has(word)
  }
}

// Whether all of the words are there, perhaps with others between them.
fn comes_in_order(words: [Text], among: [Text]) -> Bool {
  var found = 0
  for word in among {
    if words.get(found) == word { found += 1 }
  }

  found == words.size
}

// In each round the child says "help", and then the wrong word six times.
test "on a phone, no word of a long phrase is pushed out of sight, and the board stays still" {
  set_time_limit(120s)
  tab = open_small("juice help now help please help today help outside help stop")
  tab.resize(390, 800)
  tab.click("Try it")
  board = tab.bounding_box(css(".stage .board"))
  tab.press_in("Switch", "space")
  for _ in 0..5 {
    frame = tab.bounding_box(css(".message"))
    for box in tab.bounding_boxes(css(".message .missing, .message .unspoken")) {
      expect is_inside(box, frame)
    }

    press_after(tab, 2, small_step)
    for _ in 0..12 { tab.press("space") }

    expect tab.bounding_box(css(".stage .board")) == board
  }

  expect marked(tab, ".message").size == 5 and tab.count(css(".spoken")) == 35
}

test "a very long missing word doesn't make the page too wide for a phone" {
  set_time_limit(120s)
  tab = open_small("help {"no".repeat(40)}")
  tab.resize(390, 800)
  tab.click("Try it")
  tab.click("Watch it")
  wait(10s)
  expect switch_and_verdict(tab)[0] == "Said part of it"
    and not tab.overflows_horizontally(css("html"))
}
