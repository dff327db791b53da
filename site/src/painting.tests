import test_tabs { BrowserTab, css, open_tab }
import ./page_helpers { open_small, save_new_board, tile, totals, words_in }

with test_tabs

// Points at the middle of a square of the small board, which may be off its edge.
fn point_at_square(tab: BrowserTab, row: F64, column: F64) {
  box = tab.bounding_box(css(".easel .board"))
  tab.point_at(
    css(".easel .board"),
    (column + 0.5) * box.width / 3.0,
    (row + 0.5) * box.height / 3.0,
  )
}

test "paint joins the words that are in one group, and no others" {
  tab = open_small()
  expect tab.texts(css(".easel .joins-right .word")) == ["I"]
  expect tab.texts(css(".easel .joins-down .word")) == ["I", "go"]
}

test "a click moves a word into the chosen group, and the counts follow" {
  tab = open_small()
  expect tab.texts(css(".cost")) == ["0 waits", "1 wait", "1 wait", "2 waits", "2 waits", "2 waits"]
  tab.click("Paint with green")
  tab.click("I, Yellow group, 0 waits")
  expect words_in(tab, :green) == ["I", "go", "stop"]
  expect tab.texts(css(".cost")) == ["1 wait", "0 waits", "2 waits", "1 wait", "3 waits", "2 waits"]
  expect totals(tab)[1] == "8"
}

test "a quick stroke paints all that it crosses, even if it ends off the board, and is one undo" {
  set_time_limit(120s)
  tab = open_small()
  expect tab.has_text(css(".groups .hint"), "paint them yellow")
  tab.click("New group")
  expect tab.is_visible("Paint a word to start the pink group.")
  point_at_square(tab, 0.0, 0.0)
  tab.pointer_down()
  point_at_square(tab, 0.0, 3.2)
  tab.pointer_up()
  expect words_in(tab, :pink) == ["I", "want", "go"]
  expect tab.texts(css(".brush")) == ["1 Yellow", "2 Green", "3 Blue", "4 Pink"]

  tab.click("Undo")
  expect words_in(tab, :pink) == [] and tab.is_disabled("Undo")
  tab.click("Redo")
  tab.reload()
  expect words_in(tab, :pink) == ["I", "want", "go"]
}

test "a stroke that's interrupted paints nothing" {
  set_time_limit(120s)
  tab = open_small()
  tab.click("Paint with blue")
  tab.finger_down(css(".easel .board"), 40.0, 40.0)
  expect words_in(tab, :blue) == ["I", "help"]
  tab.cancel_touch()
  expect words_in(tab, :blue) == ["help"] and tab.is_disabled("Undo")
}

test "Escape or a context menu lifts the brush" {
  set_time_limit(120s)
  tab = open_small()
  tab.click("Paint with blue")
  point_at_square(tab, 0.0, 0.0)
  tab.pointer_down()
  if each(true, false) {
    tab.press("escape")
  } else {
    tab.fire_event(css(".easel .board"), "contextmenu")
  }

  point_at_square(tab, 0.0, 2.0)
  tab.pointer_up()
  expect words_in(tab, :blue) == ["help"]
}

test "painting a gap, or a word in its own color, is no change" {
  set_time_limit(120s)
  tab = open_small()
  point_at_square(tab, 1.0, 0.0)
  tab.pointer_down()
  point_at_square(tab, 1.0, 1.0)
  tab.pointer_up()
  expect tab.is_disabled("Undo")
}

test "the keys step over gaps, and paint" {
  tab = open_small()
  tab.press_in("more, Yellow group, 2 waits", "right")
  tab.press("enter")
  expect words_in(tab, :yellow) == ["I", "want", "more", "stop"]
  tab.press("ctrl+z")
  expect words_in(tab, :yellow) == ["I", "want", "more"]
}

test "a group can be given an earlier turn" {
  set_time_limit(120s)
  tab = open_small()
  tab.press_in("Move Blue", "space")
  tab.press("left")
  tab.press("space")
  expect tab.texts(css(".brush")) == ["1 Yellow", "2 Blue", "3 Green"]
  expect tab.texts(css(".easel .board .turn")) == ["1", "3", "2"]
}

test "a pattern regroups the words where they are" {
  tab = open_small()
  tab.click("Columns")
  expect words_in(tab, :yellow) == ["I", "more", "help"]
  expect tab.texts(css(".easel .word")) == ["I", "want", "go", "more", "stop", "help"]
}

test "“Blocks” cuts the example into nine groups" {
  tab = open_tab("/")
  tab.click("Blocks")
  expect tab.count(css(".brush")) == 9 and words_in(tab, :yellow) == ["I", "you", "want", "like"]
  expect totals(tab) == ["18 min 9 s", "456", "206", "4 min 10 s"]
}

test "with twelve groups, a new one can't be started until a color is free" {
  set_time_limit(120s)
  tab = open_tab("/")
  save_new_board(tab, "a b c d e f g h i j k l")
  tab.click("Columns")
  expect tab.is_disabled("New group")
  for target in ["Paint with yellow", tile("l"), "New group"] { tab.click(target) }

  expect tab.is_visible("Paint a word to start the gray group.")
}
