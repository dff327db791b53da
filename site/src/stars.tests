import test_tabs { css, open_blank_tab, open_tab }
import ./page_helpers {
  choose_example, open_copy, open_small, save_new_board, saved_plan, star, starred, store_plan,
  tile, totals, words_in,
}
import ./rules/editing { with_grid }
import ./rules/typing { read_grid }
import ./rules/whole_plan { Plan, example_plan }

with test_tabs

const three: List<Text> = ["hurt", "stop", "help"]

const copy_from_before_stars = `{"board":{"grid":{"columns":2,"squares":[{"text":"yes","picture":""},{"text":"no","picture":""}]},"paints":["yellow","green"],"order":["yellow","green"]},"phrases":"no x2","pace":{"step_tenths":15,"misses_in_ten":1}}`

test "urgent words are starred and listed on Plan and Print, and change no count" {
  tab = open_tab("/")
  expect not tab.is_visible("Urgent words")
  star(tab, ["help", "hurt", "stop"])
  listed: List<Text> = ["hurt 6 waits, 12.7 s", "stop 7 waits, 14.3 s", "help 8 waits, 15.8 s"]
  expect tab.is_visible("Urgent words") and tab.texts(css(".urgent-words li")) == listed
  expect starred(tab) == three and totals(tab)[..2] == ["15 min 50 s", "389"]

  tab.click("Print")
  expect tab.texts(css(".guide .urgent-words li")) == listed
    and starred(tab, place: ".paper") == three
  tab.click("Try it")
  expect starred(tab, place: ".stage") == []
}

test "each star is a step of Undo, and they outlast a reload" {
  tab = open_tab("/")
  star(tab, ["hurt", "stop", "help"])
  tab.click("Undo")
  expect starred(tab) == ["hurt", "stop"]
  tab.click("Redo")
  tab.reload()
  expect starred(tab) == three and starred(open_tab("/")) == three
}

test "a star makes the example the parent's own, until it's taken off" {
  tab = open_tab("/")
  star(tab, ["hurt"])
  choose_example(tab)
  expect tab.texts(css(".question p")) == ["The example will replace your stars."]
  tab.click("Replace it")
  expect starred(tab) == []
  tab.click("Undo")
  expect starred(tab) == ["hurt"]
  star(tab, ["hurt"])
  expect saved_plan(tab) == example_plan()
}

test "a copy has the stars, and an older copy or a new board has none" {
  tab = open_tab("/")
  star(tab, ["hurt", "stop", "help"])
  tab.click("File")
  tab.click("Save a copy")
  other = open_tab("/", browser: "therapist")
  open_copy(other, tab.downloads()[0].text())
  expect starred(other) == three

  if each(true, false) {
    open_copy(other, copy_from_before_stars)
  } else {
    save_new_board(other, "hurt, stop")
  }

  other.click("Replace it")
  expect other.count(css(".easel .word")) == 2 and not saved_plan(other).board.is_protected()
}

test "a plan that was saved before there were stars still opens" {
  tab = open_blank_tab()
  tab.store(:local, "plan", copy_from_before_stars)
  tab.visit("/")
  expect words_in(tab, :green) == ["no"] and totals(tab)[1] == "2" and starred(tab) == []
}

test "the keys star and unstar a word, and a brush goes back to painting" {
  tab = open_small()
  tab.press_in("Star urgent words", "enter")
  tab.press_in(tile("more"), "right")
  tab.press("space")
  expect starred(tab) == ["stop"] and tab.is_focused("stop, Green group, 2 waits, urgent")
  expect tab.attribute(tile("stop"), "aria-pressed") == "true"
  tab.press("enter")
  expect starred(tab) == [] and words_in(tab, :green) == ["go", "stop"]

  tab.click("Paint with blue")
  tab.click(tile("stop"))
  expect starred(tab) == [] and words_in(tab, :blue) == ["stop", "help"]
}

test "a tap stars and unstars a word, and a drag does to all its words what it did to the first" {
  set_time_limit(120s)
  tab = open_small()
  tab.tap("Star urgent words")
  for word in ["want", "help", "help"] { tab.tap(tile(word)) }

  expect starred(tab) == ["want"]
  tab.drag(tile("I"), tile("go"))
  expect starred(tab) == ["I", "want", "go"]
  tab.drag(tile("want"), tile("go"))
  expect starred(tab) == ["I"]
  tab.click("Undo")
  expect starred(tab) == ["I", "want", "go"]
}

test "a star goes on the word that was clicked, even if another tab has moved or removed it" {
  tab = open_small()
  (text, expected) =
    each<(Text, List<Text>)>(("stop, help, I", ["stop"]), ("I want go\nmore - run", []))
  saved = saved_plan(tab)
  retyped = Plan { ..saved, board: with_grid(saved.board, read_grid(text)) }
  store_plan(tab, retyped, is_heard: false)
  star(tab, ["stop"])
  expect starred(tab) == expected and saved_plan(tab).board.grid == retyped.board.grid
}
