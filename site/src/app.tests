import test_tabs { css, open_tab, wait }
import ./page_helpers { open_small, show_suggestions, star, suggestions_tab }

with test_tabs

test "a first visit shows an example, with a group for each row" {
  tab = open_tab("/")
  expect tab.texts(css(".word")).size == 30
  expect tab.texts(css("[data-paint=green] .word"))
    == ["want", "like", "go", "play", "eat", "drink"]
  expect tab.texts(css(".board .turn")) == ["1", "2", "3", "4", "5"]
}

test "every screen fits a phone" {
  set_time_limit(120s)
  tab = open_tab("/")
  tab.resize(360, 740)
  expect not tab.overflows_horizontally(css("html, .phrases"))
  for screen in [suggestions_tab(), "Try it", "Print"] {
    tab.click(screen)
    wait(1s)
    expect not tab.overflows_horizontally(css("html"))
  }
}

test "a comparison fits a phone" {
  set_time_limit(120s)
  tab = open_tab("/")
  tab.resize(360, 740)
  show_suggestions(tab)
  tab.click("Compare: Repaint freely")
  (frame, table) = (tab.bounding_box(css("dialog")), tab.bounding_box(css("dialog table")))
  expect table.x + table.width < frame.x + frame.width - 10.0
}

test "a comparison's urgent words fit a phone" {
  set_time_limit(120s)
  tab = open_tab("/")
  star(tab, ["hurt", "all done"])
  tab.resize(360, 740)
  show_suggestions(tab)
  tab.click("Compare: Repaint freely")
  (frame, table) = (tab.bounding_box(css(".sides")), tab.bounding_box(css(".urgent-changes table")))
  expect table.width <= frame.width and not tab.overflows_horizontally(css("html"))
}

test "the page survives being used at random" {
  set_time_limit(240s)
  open_small().run_random_steps(120)
}
