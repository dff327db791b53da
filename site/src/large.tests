import test_tabs { css, wait }
import ./page_helpers { open_with, totals }
import ./plan { Plan }
import ./rules/grid { Grid }
import ./rules/patterns { Pattern }
import ./rules/word { Word }

with test_tabs

// Each of the 120 words ends five of the 600 phrases.
fn largest_plan() -> Plan {
  grid = Grid { columns: 12, squares: List.filled_by(120, at => Word.parse("word{at}")) }
  phrases = List.filled_by(600, i => "word{i / 120} word{i % 120}").join("\n")
  Plan { board: Pattern.rows.apply(grid), phrases }
}

test "the largest board is counted and improved" {
  set_time_limit(120s)
  tab = open_with(largest_plan())

  // The first words average 2 waits, and the last ones 4.5 + 5.5.
  expect totals(tab)[1..3] == ["7,200", "2,400"]
  tab.click(css("[role=tab]", showing: "Suggestions"))
  tab.click("Columns")
  wait(1s)
  expect tab.is_visible(css(".suggestion"))
}
