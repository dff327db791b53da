import json
import test_tabs { BrowserTab, css, open_tab, wait }
import ./page_helpers {
  choose_example, multiword_board, open_copy, plan_with, save_new_board, saved_plan,
  shared_picture_board, store_plan,
}
import ./rules/steps { Pace }
import ./rules/whole_plan { Plan, example_plan }

with test_tabs

const multiword_squares: List<Text> = [
  "no", "more", "no more", "yes please", "Mr. Bean", "ice cream",
]

fn words(tab: BrowserTab) -> List<Text> { tab.texts(css(".easel .square button .word")) }

fn is_asking(tab: BrowserTab) -> Bool { tab.is_visible("Keep my plan") }

test "the example asks before it replaces a plan, and can save a copy first" {
  tab = open_tab("/")
  save_new_board(tab, multiword_board)
  expect not is_asking(tab) and words(tab) == multiword_squares

  choose_example(tab)
  expect is_asking(tab)
  tab.press("escape")
  tab.reload()
  expect words(tab) == multiword_squares

  choose_example(tab)
  tab.click("Save a copy and replace it")
  expect saved_plan(tab) == example_plan() and tab.is_visible(css(".welcome"))
  open_copy(tab, tab.downloads()[0].text())
  expect not is_asking(tab) and words(tab) == multiword_squares
}

test "a new board asks first, and keeps its typing if the plan is kept" {
  tab = open_tab("/")
  save_new_board(tab, multiword_board)
  save_new_board(tab, shared_picture_board)
  expect is_asking(tab)
  tab.click("Keep my plan")
  expect tab.value("Words") == shared_picture_board and words(tab) == multiword_squares

  tab.click("Save")
  tab.click("Replace it")
  expect words(tab) == ["happy", "good", "I", "🎉"] and not tab.is_visible(css("dialog"))
  tab.click("Undo")
  expect words(tab) == multiword_squares
}

test "a tab asks about what another has painted, even if it slept through that" {
  tab = open_tab("/")
  painted = Plan { ..example_plan(), board: example_plan().board.painted([0], :blue) }
  store_plan(tab, painted, is_heard: each(true, false))
  choose_example(tab)
  expect is_asking(tab) and saved_plan(tab) == painted
}

type WayToReplace = example | file | new_board

fn WayToReplace.take_in(self, tab: BrowserTab) {
  match self {
    :example => choose_example(tab)
    :file => open_copy(tab, json.encode(plan_with(shared_picture_board, "I")))
    :new_board => save_new_board(tab, shared_picture_board)
  }
}

fn WayToReplace.leaves(self, before: Plan) -> Plan {
  phrases = if before.phrases == example_plan().phrases { "" } else { copy before.phrases }
  match self {
    :example => example_plan()
    :file => plan_with(shared_picture_board, "I")
    :new_board => Plan { ..plan_with(shared_picture_board, phrases), pace: before.pace }
  }
}

// The example, the least change to each of its parts, and the plan that's in the file.
fn saved_plans() -> List<Plan> {
  example = example_plan()
  [
    example_plan(),
    Plan { ..example, board: example.board.painted([0], :blue) },
    Plan { ..example, phrases: "{example.phrases}\nhug" },
    Plan { ..example, pace: Pace { step_tenths: 31 } },
    Plan { ..example, pace: Pace { passes: :twice } },
    plan_with(shared_picture_board, "I"),
  ]
}

type Answer = escape | default | keep | replace | copy_first

fn Answer.give(self, tab: BrowserTab) {
  match self {
    :escape => tab.press("escape")
    :default => tab.press("enter")
    :keep => tab.click("Keep my plan")
    :replace => tab.click("Replace it")
    :copy_first => tab.click("Save a copy and replace it")
  }
}

fn copies(tab: BrowserTab) -> List<Plan> {
  tab.downloads().map(file => json.decode<Plan>(file.text()))
}

test "the page asks just when a parent's own plan would be lost, whoever saved it" {
  set_time_limit(120s)
  (way, before, is_heard) = (each(WayToReplace.all), each(saved_plans()), each(true, false))
  tab = open_tab("/")
  store_plan(tab, before, is_heard: is_heard)
  way.take_in(tab)

  is_at_risk = before != example_plan() and before != way.leaves(before)
  expect is_asking(tab) == is_at_risk and tab.is_visible(css("dialog")) == is_at_risk
  expect saved_plan(tab) == if is_at_risk { copy before } else { way.leaves(before) }
}

test "each answer to “Replace your plan?” does what it says, and nothing else" {
  set_time_limit(120s)
  (way, answer, before) =
    (each(WayToReplace.all), each(Answer.all), plan_with(multiword_board, "no"))
  tab = open_tab("/")
  store_plan(tab, before)
  way.take_in(tab)
  answer.give(tab)

  expect not is_asking(tab) and copies(tab) == if answer == :copy_first { [before] } else { [] }
  if answer is :replace | :copy_first {
    expect saved_plan(tab) == way.leaves(before) and not tab.is_visible(css("dialog"))
    tab.click("Undo")
  } else if way == :new_board {
    expect tab.value("Words") == shared_picture_board
  }

  expect saved_plan(tab) == before and tab.is_disabled("Undo")
}

test "what another tab saves during “Replace your plan?” is copied, or is asked about again" {
  set_time_limit(120s)
  (way, answer) = (each(WayToReplace.all), each<Answer>(:replace, :copy_first))
  tab = open_tab("/")
  store_plan(tab, plan_with(multiword_board, "no"))
  way.take_in(tab)
  newer = plan_with("stop, go", "go x9")
  store_plan(tab, newer, is_heard: each(true, false))
  answer.give(tab)

  if answer == :replace {
    expect saved_plan(tab) == newer and tab.has_text(css(".question"), "“stop” and “go”")
    wait(1s)
    answer.give(tab)
  } else {
    expect copies(tab) == [newer]
  }

  expect saved_plan(tab) == way.leaves(newer) and not is_asking(tab)
}

test "a saved plan that can't be read isn't taken for the example" {
  set_time_limit(120s)
  tab = open_tab("/")
  tab.store(:local, "plan", "scribble", is_heard: each(true, false))
  way = each(WayToReplace.all)
  way.take_in(tab)
  expect tab.stored(:local, "plan") == "scribble"

  // The example is showing already, so choosing it changes nothing.
  expect is_asking(tab) == (way != :example) and not tab.is_visible("Save a copy and replace it")
  if way != :example {
    tab.click("Replace it")
    expect saved_plan(tab) == way.leaves(example_plan())
  }
}

test "a file that isn't a plan asks nothing" {
  tab = open_tab("/")
  save_new_board(tab, multiword_board)
  open_copy(tab, "scribble")
  expect not is_asking(tab) and words(tab) == multiword_squares
}

test "“Replace your plan?” says what will be replaced" {
  (way, says) = each<(WayToReplace, Text)>(
    (:example, "The example will replace your board, your phrases and your pace."),
    (:file, "The copy that you chose will replace your board, your phrases and your pace."),
    (:new_board, "The new board will replace your board."),
  )

  tab = open_tab("/")
  slow = Plan { ..plan_with(multiword_board, "no"), pace: Pace { step_tenths: 31 } }
  store_plan(tab, slow)
  way.take_in(tab)
  expect tab.texts(css(".question p"))
    == ["{says} Your board has “no”, “more”, “no more” and 3 others."]
}

test "“Replace your plan?” leaves out what will stay the same" {
  tab = open_tab("/")
  store_plan(tab, Plan { ..example_plan(), phrases: "hug" })
  choose_example(tab)
  expect tab.texts(css(".question p")) == ["The example will replace your phrases."]
}
