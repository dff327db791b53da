// How phrases are read, as it shows on the page.
import test_tabs { BrowserTab, css, wait }
import ./page_helpers { board_a, marked, open_with }
import ./plan { Plan }
import ./rules/patterns { Pattern }
import ./rules/typing { read_grid }

with test_tabs

fn open_board(words: Str, phrases: Str) -> BrowserTab {
  open_with(Plan { board: Pattern.rows.apply(read_grid(words)), phrases })
}

// Each phrase's times a day, waits and presses.
fn counts(tab: BrowserTab) -> List<Text> {
  cells = tab.texts(css(".phrases tbody tr > :is(:nth-child(2), :nth-child(3), :nth-child(4))"))
  cells.chunks(3).map(row => row.join(" "))
}

// Has the page say a phrase, and returns the words that it said.
fn watch(tab: BrowserTab, phrase: Str) -> List<Text> {
  tab.click("Try “{phrase}”")
  tab.click("Watch it")
  wait(1m)
  tab.texts(css(".spoken"))
}

test "“No, more!” isn't said as “no more”" {
  tab = open_board(board_a, "No, more!\nNo. More\nno more x3")
  expect counts(tab) == ["×2 1 4", "×3 2 2"]
  expect watch(tab, "No, more!") == ["no", "more"]
}

test "a mark parts a square's words unless the square has it, and a hyphen doesn't" {
  tab = open_board(board_a, "Yes please!\nyes, please\nMr. Bean\nMr Bean\nice-cream")
  expect counts(tab) == ["×1 1 2", "×1 – –", "×2 2 2", "×1 3 2"]
  expect marked(tab, ".phrases") == ["yes", "please"]
  expect tab.texts(css(".phrases tbody tr"))[1].ends_with("×1 – – – –")
}
