import test_tabs { BrowserTab, css, open_tab }
import ./page_helpers { open_small, totals }
import ./trial_helpers { score }

with test_tabs

fn column(tab: BrowserTab, number: Int) -> List<Text> {
  tab.texts(css(".phrases tbody tr > :nth-child({number})"))
}

test "each phrase shows its waits, its presses, its time and its worst miss" {
  tab = open_small()
  expect tab.texts(css(".phrases .said")) == ["want", "more", "stop", "help"]
  expect column(tab, 2) == ["×3", "×1"]
  expect column(tab, 3) == ["3", "4"]
  expect column(tab, 4) == ["4", "3"]
  expect column(tab, 5) == ["10.0 s", "11.0 s"]
  expect column(tab, 6) == ["+7.0 s", "+7.0 s"]
  expect totals(tab) == ["41.0 s", "13", "15", "0.0 s"]
}

test "the beads are the counted steps, in the colors that are lit" {
  tab = open_small("stop help")
  expect tab.count(css(".phrases .wait")) == 4 and tab.count(css(".phrases .press")) == 3
  expect tab.count(css(".phrases .wait[data-paint=yellow]")) == 2
  expect tab.count(css(".phrases .wait[data-paint=green]")) == 1
}

test "the pace changes the times and not the counts, and is remembered" {
  tab = open_small()
  tab.type("Misses for every 10 presses", "2")
  expect totals(tab) == ["1 min 0 s", "13", "15", "19.4 s"]
  expect column(tab, 5) == ["15.2 s", "14.8 s"]

  tab.type("Length of a step", "10")
  tab.reload()
  expect totals(tab) == ["30.2 s", "13", "15", "9.7 s"]
  expect tab.texts(css(".slider span"))
    == ["Each step lasts 1.0 s", "2 misses for every 10 presses"]
}

test "a word that isn't on the board is struck out, and isn't counted" {
  tab = open_small("more juice")
  expect tab.texts(css(".phrases s")) == ["juice"]
  expect totals(tab) == ["6.0 s", "2", "2", "0.0 s"]
}

test "sorting keeps each phrase with its figures" {
  tab = open_small("stop help\nI")
  tab.click("Waits")
  expect tab.texts(css(".phrases .said")) == ["I", "stop", "help"]
  expect column(tab, 3) == ["0", "4"]
}

test "after sorting, a row's Try button tries that row's phrase" {
  tab = open_tab("/")
  tab.click("Waits")
  tab.click(css(".phrases tbody tr:first-child button"))
  expect tab.texts(css(".message")) == ["yes"] and score(tab)[0] == "4 waits and 2 presses"
}

// In rows, a word's waits are its row plus its column. So the phrases take 7, 4, 5, 9, 8, 7, 9, 8,
// 11 and 6 waits, and 103 words are said in a day.
test "the example adds up" { expect totals(open_tab("/"))[1..3] == ["389", "206"] }
