import ./grid { Columns }
import ./helpers { board_from, small_board }

test "a word waits for the groups before its own, and then for the words before it" {
  layout = Layout(small_board())
  expect layout.groups.map(group => group.squares) == [[0, 1, 3], [2, 5], [6]]
  expect layout.route(0).steps() == Steps { waits: 0, presses: 2 }
  expect layout.route(3).steps() == Steps { waits: 2, presses: 2 }
  expect layout.route(5).steps() == Steps { waits: 2, presses: 2 }
}

test "a word that's alone in its group takes one press" {
  help = Layout(small_board()).route(6)
  expect help.steps() == Steps { waits: 2, presses: 1 }
  expect help.if_missed(each(Passes.all)) == Steps { waits: 3, presses: 0 }
}

test "a missed group costs a lap, and a missed word costs choosing its group again" {
  stop = Layout(small_board().reordered([:blue, :yellow])).route(5)
  expect stop.group_miss() == Steps { waits: 3, presses: 0 }
  expect stop.word_miss(:once) == Steps { waits: 4, presses: 1 }
}

test "with another pass to come, a missed word costs only a lap of its group" {
  layout = Layout(small_board().reordered([:blue, :yellow]))
  expect layout.route(5).word_miss(:twice) == Steps { waits: 2, presses: 0 }
  expect layout.route(6).word_miss(:twice) == Steps {}
}

test "the groups hold each word once" (
  columns: Columns,
  squares: List<Paint?>,
  order: List<Paint>,
) {
  board = board_from(columns, squares, order)
  expect Layout(board).groups.flat_map(group => group.squares).sorted() == board.grid.filled()
}
