import test_tabs { css, open_tab }
import ./page_helpers {
  choose_example, locked, open_copy, open_lone_stop, saved_plan, tile, words_in,
}
import ./rules/whole_plan { example_plan }

with test_tabs

test "a group is locked and unlocked by mouse, touch or keys, and each is a step of Undo" {
  tab = open_tab("/")
  expect locked(tab) == []
  tab.click("Lock pink")
  tab.press_in("Lock yellow", each("space", "enter"))
  expect locked(tab) == ["1 Yellow", "4 Pink"]
  tab.tap("Lock pink")
  expect locked(tab) == ["1 Yellow"]
  tab.click("Undo")
  expect locked(tab) == ["1 Yellow", "4 Pink"]
  tab.click("Undo")
  tab.click("Undo")
  expect saved_plan(tab) == example_plan() and tab.is_disabled("Undo")
}

test "a lock outlasts a reload, reaches other tabs and copies, and makes the example a parent's own" {
  (tab, second) = (open_tab("/"), open_tab("/"))
  tab.click("Lock pink")
  tab.reload()
  expect locked(tab) == ["4 Pink"] and locked(second) == ["4 Pink"]

  choose_example(tab)
  expect tab.texts(css(".question p")) == ["The example will replace your locks."]
  tab.click("Save a copy and replace it")
  expect locked(tab) == []
  open_copy(tab, tab.downloads()[0].text())
  expect locked(tab) == ["4 Pink"]
}

test "a locked group can be painted, and its lock goes for good with its last word" {
  tab = open_lone_stop()
  tab.click("Lock yellow")
  tab.click(tile("go"))
  expect words_in(tab, :yellow) == ["stop", "go"] and locked(tab) == ["1 Yellow"]
  tab.click("Undo")

  tab.click("Paint with green")
  tab.click(tile("stop"))
  expect locked(tab) == []
  tab.click("New group")
  tab.click(tile("stop"))
  expect words_in(tab, :yellow) == ["stop"] and locked(tab) == []
  tab.click("Undo")
  tab.click("Undo")
  expect locked(tab) == ["1 Yellow"]
}

test "a missing word is added to a group that isn't locked" {
  tab = open_lone_stop(phrases: "more x10\njuice")
  locks = each(0..=2)
  for label in ["Lock yellow", "Lock green"][..locks] { tab.click(label) }

  tab.click("Add “juice”")
  expect tab.texts(css(".easel .word")) == ["stop", "juice", "go", "more", "help"]
  expect locked(tab) == tab.texts(css(".brush"))[..locks]
  match locks {
    0 => expect words_in(tab, :yellow) == ["stop", "juice"]
    1 => expect words_in(tab, :green) == ["juice", "go", "more", "help"]
    else => expect words_in(tab, :blue) == ["juice"] and tab.texts(css(".brush"))[2] == "3 Blue"
  }
}
