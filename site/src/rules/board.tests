import ./word { Word }

// "yes" and "more" are yellow, and "no" is green. The gap is blue, which counts for nothing.
fn yes_no_more_board() -> Board {
  squares = ["yes", "no", "", "more"].map(text => Word.parse(text))
  Board(Grid { columns: 2, squares }, [:yellow, :green, :blue, :yellow])
}

test "groups come in reading order, and a gap makes none" {
  expect yes_no_more_board().order == [:yellow, :green]
  expect yes_no_more_board().spare_paint() == Paint.blue
}

test "a new group is scanned last, wherever its words are" {
  expect yes_no_more_board().painted([0], :pink).order == [:yellow, :green, :pink]
}

test "a group that loses its last word loses its turn" {
  expect yes_no_more_board().painted([0, 3], :green).order == [:green]
}

test "reordering can't drop, repeat or invent a group" {
  expect yes_no_more_board().reordered([:red, :green, :green]).order == [:green, :yellow]
}

test "a star needs a word and a lock needs a group, and their order doesn't matter" {
  board = yes_no_more_board().protecting([3, 2, 0, 3, 9], [:green, :blue, :yellow])
  expect board.stars == [0, 3] and board.locks == [:yellow, :green]
  expect board.protecting([], []) == yes_no_more_board()
}

test "stars and locks stay through painting and reordering" {
  board =
    yes_no_more_board().protecting([1], [:yellow]).painted([0], :pink).reordered([:pink, :green])
  expect board.stars == [1] and board.locks == [:yellow]
}

test "a lock goes with its group's last word, and doesn't come back with the color" {
  emptied = yes_no_more_board().with_lock(:green, true).painted([1], :yellow)
  expect emptied.locks == [] and emptied.painted([1], :green).locks == []
}
