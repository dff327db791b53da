// Changing a board's words, which only the parent ever does.
import ./board { Board, Paint }
import ./grid { Grid, max_rows }
import ./word { Word }

// A word that was on the old board keeps its group. A new one joins the group of the word that it
// replaces, or else of the nearest word in its row. A row that's all new gets a group of its own.
pub fn with_grid(board: Board, grid: Grid) -> Board {
  claim result.grid == grid

  known = inherited_paints(board, grid)
  var spare = Paint.all.filter(paint => not known.has(paint)).reversed()
  var paints = List<Paint>()
  for row in known.chunks(grid.columns) {
    fallback = row.filter_map(paint => paint).first() else spare.pop() else Paint.gray
    for column in 0..row.size { paints.push(nearest_paint(row, column) else fallback) }
  }

  Board(grid, paints, wished: board.order)
}

// Puts a word in the first gap, or in a new row. Returns none if there's no room, or if the word
// is there already.
pub fn with_word(board: Board, word: Word) -> Board? {
  // No other word moves.
  claim if result is some(after) {
    after.grid.columns == board.grid.columns and every square, was in board.grid.squares {
      was is none or after.grid.squares[square] == was
    }
  }

  if board.grid.index().has(word.key()) { return none }
  var squares = copy board.grid.squares
  gap = squares.find(none) else squares.size
  if gap == squares.size {
    if board.grid.rows() == max_rows { return none }
    squares.grow_by(board.grid.columns, none)
  }

  squares[gap] = word
  with_grid(board, Grid { columns: board.grid.columns, squares })
}

// The words that the child would have to find again.
pub fn moved_words(before: Grid, after: Grid) -> List<Text> {
  old_squares = before.index()
  after.filled().filter_map(square => {
    word = after.word(square)
    has_moved =
      old_squares.get(word.key()) is some(was) and before.position(was) != after.position(square)
    if has_moved { some(word.text) } else { none }
  })
}

fn inherited_paints(board: Board, grid: Grid) -> List<Paint?> {
  var paints = List<Paint?>.filled(grid.squares.size, none)
  new_squares = grid.index()
  for key, was in board.grid.index() {
    (row, column) = board.grid.position(was)
    if new_squares.get(key) is some(square) {
      paints[square] = board.paints[was]
    } else if grid.step_from(0, row, column) is some(square) and grid.has_word(square) {
      paints[square] = paints[square] else board.paints[was]
    }
  }

  paints
}

fn nearest_paint(row: [Paint?], column: Int) -> Paint? {
  painted = List.filled_by(row.size, at => at).filter(at => row[at] is not none)
  row[try painted.min_by(at => (at - column).abs())]
}
