import ./board { Paint }
import ./layout { Layout }
import ./patterns { Pattern }
import ./phrases { read_phrases }
import ./plain_search { PlainSearch }
import ./steps { Pace, Passes }
import ./typing { read_grid }

test "the busiest group goes first, and groups that tie stay in order" {
  board = Pattern.rows.apply(read_grid("a b\nc d\ne f\ng h"))
  goal = Goal(board, read_phrases("g x5\nc x2", board.grid), Pace {})
  expect improve_order(PlainSearch { goal }, goal.original).board(board).order
    == [:pink, :green, :yellow, :blue]
}

test "a busy word at the end of a row is given a quicker way" {
  board = Pattern.rows.apply(read_grid("a b c d\ne f g h\ni j - -"))
  goal = Goal(board, read_phrases("h x9\na x9", board.grid), Pace { misses_in_ten: 0 })
  after = improve_one_word(PlainSearch { goal }, goal.original).board(board)
  expect Layout(after).groups.map(group => group.squares) == [[0, 1, 2, 3], [7], [4, 5, 6], [8, 9]]
}

// Going first saves "b" or "c" a wait. With one pass, it also saves "b" one when it's missed.
test "a group's turn adds to its words' misses only if they get no second pass" {
  board = Pattern.rows.apply(read_grid("c -\nb a"))
  (passes, first) = each<(Passes, Paint)>((:once, :green), (:twice, :yellow))
  goal = Goal(board, read_phrases("c x10\nb x9", board.grid), Pace { misses_in_ten: 5, passes })
  search = PlainSearch { goal: Goal { ..goal, longest_wait: 2 } }
  expect improve_order(search, goal.original).board(board).order[0] == first
}
