import test_tabs { css }
import ./page_helpers { open_small, totals, words_in }

with test_tabs

test "the words can be retyped, and keep their groups" {
  tab = open_small()
  tab.click("Edit words")
  expect tab.value("Words") == "I, want, go\nmore, -, stop\nhelp, -, -"
  tab.type("Words", "I, want, go\nmore, please, stop\nhelp")
  expect not tab.is_visible(css(".alert"))
  tab.click("Save")
  expect words_in(tab, :yellow) == ["I", "want", "more", "please"]
  expect not tab.is_visible(css("dialog"))
}

test "the parent is warned before a word is moved" {
  tab = open_small()
  tab.click("Edit words")
  tab.type("Words", "want, I, go")
  expect tab.texts(css(".alert"))
    == ["This moves “want” and “I” from where your child has learned to look."]
  expect tab.texts(css("dialog .word")) == ["want", "I", "go"]
}

test "a word can't be saved twice, and a board can't be empty" {
  tab = open_small()
  tab.click("Edit words")
  tab.type("Words", "go, stop, Go")
  expect tab.is_visible("“Go” is there twice. Each word has one place and one group.")
  expect tab.is_disabled("Save")
  tab.type("Words", " ")
  expect tab.is_visible("Type at least one word.") and tab.is_disabled("Save")
}

test "Escape asks before it throws typing away" {
  tab = open_small()
  tab.click("Edit words")
  tab.press("escape")
  expect not tab.is_visible(css("dialog"))

  tab.click("Edit words")
  tab.type("Words", "hello")
  tab.press("escape")
  tab.click("Keep typing")
  expect tab.value("Words") == "hello"
  tab.click("Cancel")
  tab.click("Discard")
  expect not tab.is_visible(css("dialog")) and totals(tab)[1] == "13"
}

test "a new board starts empty, is grouped by rows, and can be undone" {
  tab = open_small()
  tab.click("New board")
  expect tab.value("Words") == ""
  tab.type("Words", "stop help\nwant more")
  tab.click("Save")
  expect words_in(tab, :yellow) == ["stop", "help"] and totals(tab)[1] == "10"
  tab.click("Undo")
  expect totals(tab)[1] == "13"
}
