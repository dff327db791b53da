import json
import test_tabs { BrowserTab, css, open_tab }
import ./page_helpers { board_a, board_b, choose_example, open_copy, save_new_board, saved_plan }
import ./plan { Plan, example_plan }

with test_tabs

const words_of_a: List<Text> = ["no", "more", "no more", "yes please", "Mr. Bean", "ice cream"]

fn words(tab: BrowserTab) -> List<Text> { tab.texts(css(".easel .square button .word")) }

fn is_asking(tab: BrowserTab) -> Bool { tab.is_visible("Keep my plan") }

test "the example asks before it replaces a plan, and can save a copy first" {
  tab = open_tab("/")
  save_new_board(tab, board_a)
  expect not is_asking(tab) and words(tab) == words_of_a

  choose_example(tab)
  expect is_asking(tab)
  tab.press("escape")
  tab.reload()
  expect words(tab) == words_of_a

  choose_example(tab)
  tab.click("Save a copy and replace it")
  expect saved_plan(tab) == example_plan() and tab.is_visible(css(".welcome"))
  open_copy(tab, tab.downloads()[0].text())
  expect not is_asking(tab) and words(tab) == words_of_a
}

test "a new board asks first, and keeps its typing if the plan is kept" {
  tab = open_tab("/")
  save_new_board(tab, board_a)
  save_new_board(tab, board_b)
  expect is_asking(tab)
  tab.click("Keep my plan")
  expect tab.value("Words") == board_b and words(tab) == words_of_a

  tab.click("Save")
  tab.click("Replace it")
  expect words(tab) == ["happy", "good", "I", "🎉"] and not tab.is_visible(css("dialog"))
  tab.click("Undo")
  expect words(tab) == words_of_a
}

test "a tab asks about what another has painted, even if it slept through that" {
  tab = open_tab("/")
  painted = Plan { ..example_plan(), board: example_plan().board.painted([0], :blue) }
  tab.store(:local, "plan", json.encode(painted), is_heard: each(true, false))
  choose_example(tab)
  expect is_asking(tab) and saved_plan(tab) == painted
}
