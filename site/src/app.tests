import test_tabs { css, open_tab, wait }
import ./page_helpers {
  open_small, save_new_board, save_phrases, show_suggestions, star, suggestions_tab, totals,
}

with test_tabs

test "a first visit shows an example, with a group for each row" {
  tab = open_tab("/")
  expect tab.texts(css(".word")).size == 30
  expect tab.texts(css("[data-paint=green] .word"))
    == ["want", "like", "go", "play", "eat", "drink"]
  expect tab.texts(css(".board .turn")) == ["1", "2", "3", "4", "5"]
}

test "README.md's first plan goes as it says" {
  set_time_limit(120s)
  tab = open_tab("/")
  save_new_board(tab, "I, want, go\nplay, eat, drink\nyes, no, more")
  save_phrases(tab, "I want more x5\nyes x10\nno x8\ngo play")
  expect totals(tab) == ["3 min 22 s", "72", "70", "41.2 s"]
  expect tab.texts(css(".phrases tbody tr")) == [
    "I want more ×5 5 6 15.2 s +8.3 s",
    "yes ×10 2 2 5.8 s +8.3 s",
    "no ×8 3 2 7.3 s +8.3 s",
    "go play ×1 3 4 9.6 s +6.8 s",
  ]

  show_suggestions(tab)
  expect tab.texts(css(".saving"))[0] == "Saves 56.1 s a day 72 → 38 waits"
  expect tab.texts(css(".suggestion .hint"))[0]
    == "Scans blue, yellow, green. Slows down “go play”."
  tab.click("Use this: Change only the order")
  expect totals(tab)[..2] == ["2 min 26 s", "38"]
}

test "every screen fits a phone" {
  set_time_limit(120s)
  tab = open_tab("/")
  tab.resize(360, 740)
  expect not tab.overflows_horizontally(css("html, .phrases"))
  for screen in [suggestions_tab(), "Try it", "Print"] {
    tab.click(screen)
    wait(1s)
    expect not tab.overflows_horizontally(css("html"))
  }
}

test "a comparison fits a phone" {
  set_time_limit(120s)
  tab = open_tab("/")
  tab.resize(360, 740)
  show_suggestions(tab)
  tab.click("Compare: Repaint freely")
  (frame, table) = (tab.bounding_box(css("dialog")), tab.bounding_box(css("dialog table")))
  expect table.x + table.width < frame.x + frame.width - 10.0
}

test "a comparison's urgent words fit a phone" {
  set_time_limit(120s)
  tab = open_tab("/")
  star(tab, ["hurt", "all done"])
  tab.resize(360, 740)
  show_suggestions(tab)
  tab.click("Compare: Repaint freely")
  (frame, table) = (tab.bounding_box(css(".sides")), tab.bounding_box(css(".urgent-changes table")))
  expect table.width <= frame.width and not tab.overflows_horizontally(css("html"))
}

test "the page survives being used at random" {
  set_time_limit(240s)
  open_small().run_random_steps(120)
}
