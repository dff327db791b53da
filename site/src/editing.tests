import test_tabs { css, open_tab }
import ./page_helpers { open_small, save_new_board, save_phrases, totals, words_in }

with test_tabs

test "the words can be retyped, and keep their groups" {
  tab = open_small()
  tab.click("Edit words")
  expect tab.value("Words") == "I, want, go\nmore, -, stop\nhelp, -, -"
  tab.type("Words", "I, want, go\nmore, please, stop\nhelp")
  expect not tab.is_visible(css(".alert"))
  tab.click("Save")
  expect words_in(tab, :yellow) == ["I", "want", "more", "please"]
  expect not tab.is_visible(css("dialog"))
}

test "the parent is warned before a word is moved" {
  tab = open_small()
  tab.click("Edit words")
  tab.type("Words", "want, I, go")
  expect tab.texts(css(".alert"))
    == ["This moves “want” and “I” from where your child has learned to look."]
  expect tab.texts(css("dialog .word")) == ["want", "I", "go"]
}

test "a word can't be saved twice, and a board can't be empty" {
  tab = open_small()
  tab.click("Edit words")
  tab.type("Words", "go, stop, Go")
  expect tab.is_visible("“Go” is there twice. Each word has one place and one group.")
  expect tab.is_disabled("Save")
  tab.type("Words", " ")
  expect tab.is_visible("Type at least one word.") and tab.is_disabled("Save")
}

test "a board with too many rows, or too long a row, can't be saved" {
  tab = open_tab("/")
  tab.click("New board")
  tab.type("Words", "a\nb\nc\nd\ne\nf\ng\nh\ni\nj\nk")
  expect tab.is_visible("That's 11 rows, and a board can have 10.") and tab.is_disabled("Save")
  tab.type("Words", "a\nb c d e f g h i j k l m n")
  expect tab.is_visible("Row 2 has 13 squares, and a row can have 12.") and tab.is_disabled("Save")
}

test "Escape asks before it throws typing away" {
  tab = open_small()
  tab.click("Edit words")
  tab.press("escape")
  expect not tab.is_visible(css("dialog"))

  tab.click("Edit words")
  tab.type("Words", "hello")
  tab.press("escape")
  tab.click("Keep typing")
  expect tab.value("Words") == "hello"
  tab.click("Cancel")
  tab.click("Discard")
  expect not tab.is_visible(css("dialog")) and totals(tab)[1] == "13"
}

test "a reload asks before it throws typing away, and only then" {
  (button, field) = each(
    ("New board", "Words"),
    ("Edit words", "Words"),
    ("Edit phrases", "Phrases, one to a line"),
  )

  tab = open_small()
  tab.click(button)
  tab.reload()
  tab.click(button)
  tab.type(field, "saved")
  tab.click("Save")
  if button == "New board" { tab.click("Replace it") }
  tab.reload()
  expect tab.browser_messages() == []

  tab.click(button)
  tab.type(field, "not saved")
  tab.reload()
  expect tab.browser_messages() == ["Leave site?"]
}

test "a new board starts empty, is grouped by rows, and can be undone" {
  tab = open_small()
  tab.click("New board")
  expect tab.value("Words") == ""
  tab.type("Words", "stop help\nwant more")
  tab.click("Save")
  tab.click("Replace it")
  expect words_in(tab, :yellow) == ["stop", "help"] and totals(tab)[1] == "10"
  tab.click("Undo")
  expect totals(tab)[1] == "13"
}

test "pasted phrases are counted once they're saved" {
  tab = open_small()
  tab.click("Edit phrases")
  tab.type("Phrases, one to a line", "Go! x2\ngo\nmore juice")
  expect tab.texts(css("dialog .hint")) == ["2 phrases. The board doesn’t have “juice”."]
  tab.click("Save")
  expect totals(tab)[1..3] == ["5", "8"]
}

test "a missing word can be added to the first gap" {
  tab = open_small("more juice")
  tab.click("Add “juice”")
  expect tab.texts(css(".easel .word")) == ["I", "want", "go", "more", "juice", "stop", "help"]
  expect totals(tab)[1] == "5" and not tab.is_visible(css(".missing-words"))
}

test "of many missing words, three are named and eight can be added" {
  tab = open_tab("/")
  save_phrases(tab, "a b c d e f g h j k")
  expect tab.is_visible("Not on the board, and so not counted: “a”, “b”, “c” and 7 others.")
  expect tab.texts(css(".missing-words button"))
    == ["a", "b", "c", "d", "e", "f", "g", "h"].map(word => "Add “{word}”")
}

test "a missing word can't be added to a full board" {
  set_time_limit(120s)
  tab = open_tab("/")
  save_new_board(tab, "a\nb\nc\nd\ne\nf\ng\nh\ni\nj")
  save_phrases(tab, "a juice")
  expect tab.is_visible("Not on the board, and so not counted: “juice”.")
  expect tab.count(css(".missing-words button")) == 0
}

test "with no phrases, the page asks for some" {
  tab = open_small("")
  expect tab.is_visible("Add a few things that your child often says, to see how long they take.")
  expect totals(tab) == ["0.0 s", "0", "0", "0.0 s"]
}

test "a new board leaves the example's phrases behind" {
  tab = open_tab("/")
  tab.click("New board")
  tab.type("Words", "no yes")
  tab.click("Save")
  expect totals(tab)[1..3] == ["0", "0"] and not tab.is_visible(css(".welcome"))
}

test "a phrase with none of its words on the board has no time, and can't be tried" {
  tab = open_small("Grandma")
  expect tab.texts(css(".phrases tbody tr")) == ["Grandma not on board ×1 – – – –"]
  expect tab.is_disabled("Try “Grandma”") and tab.is_visible("Add “Grandma”")
  tab.click("Try it")
  expect tab.value("Phrase to try") == "free"
}
