import ./word { Word }

// "yes" and "more" are yellow, and "no" is green. The gap is blue, which counts for nothing.
fn small_board() -> Board {
  squares = ["yes", "no", "", "more"].map(text => Word.parse(text))
  Board(Grid { columns: 2, squares }, [:yellow, :green, :blue, :yellow])
}

test "groups come in reading order, and a gap makes none" {
  expect small_board().order == [:yellow, :green]
  expect small_board().spare_paint() == Paint.blue
}

test "a new group is scanned last, wherever its words are" {
  expect small_board().painted([0], :pink).order == [:yellow, :green, :pink]
}

test "a group that loses its last word loses its turn" {
  expect small_board().painted([0, 3], :green).order == [:green]
}

test "reordering can't drop, repeat or invent a group" {
  expect small_board().reordered([:red, :green, :green]).order == [:green, :yellow]
}
