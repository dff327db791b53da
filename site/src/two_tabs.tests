import test_tabs { BrowserTab, css, open_tab }
import ./page_helpers { open_small, save_phrases, saved_plan, store_plan, words_in }
import ./rules/editing { with_word }
import ./rules/steps { Pace }
import ./rules/whole_plan { Plan }
import ./rules/word { Word }
import ./trial_helpers { twice_setting }

with test_tabs

const phrases_field = "Phrases, one to a line"

test "phrases that another tab has saved are replaced only if the parent says so" {
  first = open_small("go")
  first.click("Edit phrases")
  first.type(phrases_field, "go\nhelp")

  second = open_tab("/")
  save_phrases(second, "go\nI want more x9")

  first.click("Save")
  expect saved_plan(first).phrases == "go\nI want more x9"
  first.click("Keep typing")
  expect first.value(phrases_field) == "go\nhelp"
  first.click("Save")
  first.click("Replace it")
  expect saved_plan(first).phrases == "go\nhelp" and not first.is_visible(css("dialog"))
}

test "saving words that weren't retyped keeps one that another tab has added" {
  first = open_small("more juice")
  first.click("Edit words")
  open_tab("/").click("Add “juice”")
  first.click("Save")
  expect first.texts(css(".easel .word")).has("juice") and not first.is_visible(css("dialog"))
}

test "Undo keeps a change that this tab didn't hear of" {
  tab = open_small()
  tab.click("Columns")
  changed = Plan { ..saved_plan(tab), phrases: "I x99" }
  store_plan(tab, changed, is_heard: false)
  tab.click("Undo")
  expect saved_plan(tab) == changed and tab.is_disabled("Undo")
}

// Every way to change a part of the plan.
type Act =
  | undo
  | redo
  | paint
  | star
  | lock
  | pattern
  | add_word
  | step
  | misses
  | passes
  | words
  | phrases

fn Act.begin(self, tab: BrowserTab) {
  if self == :words {
    tab.click("Edit words")
    tab.type("Words", "I, want, go\nmore, -, stop\nhelp, please")
  } else if self == :phrases {
    tab.click("Edit phrases")
    tab.type(phrases_field, "go")
  } else if self == :star {
    tab.click("Star urgent words")
  } else if self == :passes {
    tab.click("Try it")
  }
}

// This leaves any question unanswered.
fn Act.finish(self, tab: BrowserTab) {
  match self {
    :undo => tab.press("ctrl+z")
    :redo => tab.press("ctrl+shift+z")
    :paint | :star => tab.press_in(css("#square-2"), "enter")
    :lock => tab.press_in("Lock yellow", "enter")
    :pattern => tab.click("Rows")
    :add_word => tab.click("Add “now”")
    :step => tab.type("Length of a step", "50")
    :misses => tab.type("Misses for every 10 presses", "5")
    :passes => tab.click(twice_setting)
    :words | :phrases => tab.click("Save")
  }
}

test "whatever a tab does, it keeps the rest of another's work, and so does its Undo" {
  set_time_limit(120s)
  (act, is_heard, has_typed) = (each(Act.all), each(true, false), each(true, false))

  // This leaves a step to undo, and one to redo.
  tab = open_small("help now")
  for label in ["Columns", "Quarters", "Undo"] { tab.click(label) }

  act.begin(tab)
  var other = saved_plan(tab)
  other.board = other.board.painted([6], :gray).protecting([5], [:gray])
  other.pace = Pace {
    step_tenths: 7,
    misses_in_ten: 3,
    passes: if act == :passes { :once } else { :twice },
  }

  if has_typed {
    other.board = with_word(other.board, Word { text: "juice" }) else panic("there's a gap")
    other.phrases += "\nI want juice"
  }

  store_plan(tab, other, is_heard: is_heard)
  act.finish(tab)
  after = saved_plan(tab)
  expect act == :pattern or after.board.paints[6] == :gray
  expect after.board.stars.has(5) and (act == :pattern or after.board.locks.has(:gray))
  expect act == :step or after.pace.step_tenths == 7
  expect act == :misses or after.pace.misses_in_ten == 3
  expect after.pace.passes == :twice
  if has_typed {
    expect after.board.grid.index().has(["juice"]) and after.phrases == other.phrases
  }

  // The parent is asked just when two lots of typing clash. Other changes go through.
  is_clash = has_typed and act is :words | :phrases
  expect tab.is_visible("Replace it") == is_clash
  expect (after == other) == (is_clash or act is :undo | :redo)
  for _ in 0..3 { tab.press("ctrl+z") }

  expect saved_plan(tab) == other
}

test "two tabs build on each other's changes, and can't undo them" {
  first = open_small()
  second = open_tab("/")
  first.click("Columns")
  second.type("Length of a step", "10")
  expect words_in(second, :yellow) == ["I", "more", "help"]
  expect first.value("Length of a step") == "10" and first.is_disabled("Undo")
}
