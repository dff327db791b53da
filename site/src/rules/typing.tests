import ./board { Paint }
import ./grid { Columns }
import ./helpers { board_from }

fn tidied(text: Str) -> Text { write_grid(read_grid(text)) }

test "commas, tabs or spaces separate the words" {
  expect tidied("I,all  done\n\n🧃 drink , go,\n") == "I, all done\n🧃 drink, go"
  expect tidied("I\tyes, please\r\n\tgo") == "I, yes please\n-, go"
  expect tidied(" I  want\ngo stop") == "I, want\ngo, stop"
}

test "a row from a spreadsheet can be pasted among rows that have commas" {
  expect tidied("I, want\nyes\tno\nmore, all done") == "I, want\nyes, no\nmore, all done"
}

test "a picture stays with its word where there are no commas" {
  expect tidied("🧸 teddy\n🍪 cookie") == "🧸 teddy,\n🍪 cookie,"
  expect tidied("👍 👎 🧸 teddy ❓ 🍪cookie") == "👍, 👎, 🧸 teddy, ❓, 🍪 cookie"
}

test "gaps keep their places, and short rows are filled out" {
  expect tidied("a,,b,-\nc\n-") == "a, -, b, -\nc, -, -, -\n-, -, -, -"
}

test "a single column keeps its longer words whole" {
  expect tidied(tidied("all done,\nmore")) == "all done,\nmore,"
}

test "each mistake in a typed board is named" {
  expect read_grid("") fails Mistake.no_words
  expect read_grid("-, -\n,") fails Mistake.no_words
  expect read_grid("More, go\nstop, 🍪 more!") fails Mistake.repeated("more!")
  expect read_grid("a\nb c d e f g h i j k l m n") fails Mistake.too_wide(2, 13)
  expect read_grid("a\nb\nc\nd\ne\nf\ng\nh\ni\nj\nk") fails Mistake.too_many_rows(11)
}

test "a grid reads back as it was written" (columns: Columns, squares: List<Paint?>) {
  grid = board_from(columns, squares, []).grid
  expect read_grid(write_grid(grid)) == grid
}

// A row's `has_tabs` says whether it comes from a spreadsheet.
data TypedRow { cells: Cells, has_tabs: Bool }
type Cell = blank | plain | pictured | two_words
type Cells = List<Cell> where 1 <= it.size <= 11
type TypedRows = List<TypedRow> where 1 <= it.size <= 10

table Cell.typed(self, name: Str) -> Text {
  :blank     | _ => "-"
  :plain     | _ => name
  :pictured  | _ => "🧸 {name}"
  :two_words | _ => "all {name}"
}

test "each square is read as it was typed, whatever separates the rest" (rows: TypedRows) {
  is_hurried = each(false, true) and not rows.any(row => row.cells.has(:two_words))
  typed = List.filled_by(rows.size, row => {
    cells = rows[row].cells + [Cell.pictured]
    List.filled_by(cells.size, column => cells[column].typed("r{row}c{column}"))
  })

  lines = List.filled_by(rows.size, row => {
    typed[row].join(if is_hurried { " " } else if rows[row].has_tabs { "\t" } else { ", " })
  })

  grid = read_grid(lines.join("\n"))
  expect grid.rows() == rows.size
  for square, word in grid.squares {
    (row, column) = grid.position(square)
    expect (word?.typed() else "-") == (typed[row].get(column) else "-")
  }
}

test "any text is either refused or read for good" (text: Text) {
  grid = read_grid(text) catch _ { return }
  expect read_grid(write_grid(grid)) == grid
}

test "a repeat is found wherever the two squares are" {
  (one, other) = (each(0..6), each(0..6))
  var words: List<Text> = ["a", "-", "b", "c", "-", "d"]
  words[one] = "More"
  words[other] = "more!"
  text = words.chunks(3).map(row => row.join(", ")).join("\n")
  if one == other {
    expect read_grid(text) succeeds
  } else {
    expect read_grid(text) fails Mistake.repeated(_)
  }
}
