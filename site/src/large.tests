import test_tabs { BrowserTab, css, wait }
import ./page_helpers { is_inside, open_with, show_suggestions, suggestions_tab, totals }
import ./rules/grid { Grid }
import ./rules/patterns { Pattern }
import ./rules/steps { Pace }
import ./rules/whole_plan { Plan }
import ./rules/word { Word }

with test_tabs

// Each of the 120 words ends five of the 600 phrases.
fn largest_plan() -> Plan {
  grid = Grid { columns: 12, squares: List.filled_by(120, at => Word.parse("word{at}")) }
  phrases = List.filled_by(600, i => "word{i / 120} word{i % 120}").join("\n")
  Plan { board: Pattern.rows.apply(grid), phrases }
}

test "the largest board is counted and improved" {
  set_time_limit(120s)
  tab = open_with(largest_plan())

  // The first words average 2 waits, and the last ones 4.5 + 5.5.
  expect totals(tab)[1..3] == ["7,200", "2,400"]
  tab.click(suggestions_tab())
  tab.click("Columns")
  wait(1s)
  expect tab.is_visible(css(".suggestion"))
}

test "the largest board is improved within its stars and locks, and every star is compared" {
  set_time_limit(120s)
  large = largest_plan()
  stars = List.filled_by(30, at => 90 + at)
  tab = open_with(Plan { ..large, board: large.board.protecting(stars, [:teal]) })
  show_suggestions(tab)
  tab.click("Compare: Repaint freely")
  expect tab.count(css(".urgent-changes tbody tr")) == 30
}

test "on the largest board, the largest group is gone through twice, and can be improved" {
  set_time_limit(120s)
  large = largest_plan()
  board = large.board.painted(large.board.grid.filled(), :yellow)
  tab = open_with(Plan { ..large, board, pace: Pace { passes: :twice } })
  show_suggestions(tab)
  expect tab.is_visible(css(".suggestion"))

  for label in ["Try it", "Switch", "Switch"] { tab.click(label) }

  wait(1500ms * 239 + 750ms)
  expect tab.texts(css(".lit .word")) == ["word119"]
  wait(1500ms)
  expect tab.count(css(".lit")) == 120
}

fn open_crowded() -> BrowserTab {
  var grid = largest_plan().board.grid
  grid.squares[12] = Word.parse("want")
  grid.squares[17] = Word.parse("uncomfortable")
  open_with(Plan { board: Pattern.rows.apply(grid), phrases: "want" })
}

test "a long word on the largest board can be read on every screen" {
  set_time_limit(120s)
  tab = open_crowded()
  tab.resize(1366, 850)
  for screen in ["Plan", "Try it", "Print"] {
    tab.click(screen)
    word = css(".word", text: "uncomfortable")
    box = tab.bounding_box(word)
    expect box.height >= 8.0 and not tab.overflows_horizontally(word)
    expect is_inside(box, tab.bounding_box(css(".tile", showing: "uncomfortable")))
  }
}

test "on a phone, a group's number doesn't cover the word under it" {
  set_time_limit(120s)
  tab = open_crowded()
  tab.resize(390, 800)
  tab.click("Try it")
  word = tab.bounding_box(css(".word", text: "want"))
  expect not tab.bounding_boxes(css(".board .turn")).any(number => number.overlaps(word))
}

test "on paper, every group's number is on the sheet" {
  set_time_limit(120s)
  tab = open_crowded()
  tab.resize(1047, 718)
  tab.set_printing(true)
  sheet = tab.bounding_box(css(".paper"))
  expect tab.bounding_boxes(css(".board .turn")).all(number => is_inside(number, sheet))
  expect sheet.height <= 718.0
}
