import ./helpers { small_board }
import ./phrases { read_phrases }

test "a day is the sum of its phrases, each as often as it's said" {
  board = small_board()
  day = daily_tally(
    Layout(board),
    read_phrases("want more x3\nstop help\njuice x9", board.grid),
    :once,
  )

  // "want more" is 3 waits and 4 presses, and "stop help" is 4 and 3.
  expect day.planned == Steps { waits: 13, presses: 15 }

  // Each word can lose a lap of 3. A yellow word can lose 3 more, and a green one 2 + 1.
  expect day.if_missed == Steps { waits: 3 * 12 + 9, presses: 3 * 2 + 1 }

  // That's 20.5 steps as planned, and a fifth of 48.5 for misses.
  expect day.ms(Pace { step_tenths: 20, misses_in_ten: 2 }) == 60_400
}

test "going through twice changes only what a missed word costs" {
  board = small_board()
  day = daily_tally(Layout(board), read_phrases("want more x3\nstop help", board.grid), :twice)
  expect day.planned == Steps { waits: 13, presses: 15 }

  // Each word can lose a lap of 3. A yellow word can lose 3 more, and a green one 2.
  expect day.if_missed == Steps { waits: 3 * 12 + 8, presses: 0 }
}

test "going through twice, the worst miss is a lap of the groups or of a group's words" {
  layout = Layout(small_board().painted([6], :yellow).reordered([:green]))
  expect worst_miss(layout.routes([2, 0]), :twice) == Steps { waits: 4, presses: 0 }
  expect worst_miss(Layout(small_board()).routes([5]), :twice) == Steps { waits: 3, presses: 0 }
}

test "the worst miss may be a group's or a word's" {
  layout = Layout(small_board().reordered([:blue, :green]))
  expect worst_miss(layout.routes([6]), :once) == Steps { waits: 3, presses: 0 }
  expect worst_miss(layout.routes([6, 0, 2]), :once) == Steps { waits: 5, presses: 1 }
  expect worst_miss([], :once) == Steps {}
}

test "the worst miss may be in any word of a phrase" {
  layout = Layout(small_board().reordered([:blue, :green]))
  var squares = List<Int>.filled(5, 6)
  squares[each(0..5)] = 0
  expect worst_miss(layout.routes(squares), :once) == Steps { waits: 5, presses: 1 }
}
