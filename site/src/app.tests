import test_tabs { css, open_tab }

with test_tabs

test "a first visit shows an example, with a group for each row" {
  tab = open_tab("/")
  expect tab.texts(css(".word")).size == 30
  expect tab.texts(css("[data-paint=green] .word"))
    == ["want", "like", "go", "play", "eat", "drink"]
  expect tab.texts(css(".board .turn")) == ["1", "2", "3", "4", "5"]
}
