// Changing a board's words, which only the parent ever does.
import ./board {
  Board, Paint, follows, groups_stay_with_their_words, has_same_locks, has_same_stars,
}
import ./grid { Grid, first_repeat, has_key, is_same_word, max_rows }
import ./word { Word }

// A word that was on the old board keeps its group. A new one joins the group of the word that it
// replaces, or else of the nearest word in its row. A row that's all new gets a group of its own.
pub fn with_grid(board: Board, grid: Grid) -> Board {
  claim result.grid == grid and follows(result.order, board.order)
  claim every was in 0..board.grid.squares.size {
    every square in 0..grid.squares.size {
      if is_match(board.grid, was, grid, square) { result.paints[square] == board.paints[was] }
    }
  }

  // A star goes wherever its word does, and no other word gets one.
  claim every was in board.stars {
    every square in 0..grid.squares.size {
      if is_match(board.grid, was, grid, square) { result.stars.has(square) }
    }
  }

  claim every square in result.stars {
    any was in board.stars { is_same_word(board.grid.squares[was], grid.squares[square]) }
  }

  // No group gains a lock, and one that keeps a word keeps its lock.
  claim every paint in result.locks { board.locks.has(paint) }
  claim every was in 0..board.grid.squares.size {
    every square in 0..grid.squares.size {
      if is_match(board.grid, was, grid, square) and board.locks.has(board.paints[was]) {
        result.locks.has(board.paints[was])
      }
    }
  }

  known = inherited_paints(board, grid)
  var spare = Paint.all.filter(paint => not known.has(paint)).reversed()
  var paints = List<Paint>()
  for row in known.chunks(grid.columns) {
    invariant paints.size <= known.size
      and _rest.remaining().flat_map(rest => rest) == known[paints.size..]
    invariant every square, paint in paints { known[square] is none or known[square] == paint }

    spec start = paints.size
    fallback = row.filter_map(paint => paint).first() else spare.pop() else Paint.gray
    for column in 0..row.size {
      invariant paints.size == start + column

      paints.push(nearest_paint(row, column) else fallback)
    }
  }

  // A new row may get the color of a group that has gone, but not its lock.
  locks = board.locks.filter(paint => known.has(paint))
  Board(grid, paints, wished: board.order)
    .protecting(find_again(board.grid, board.stars, grid), locks)
}

// Where the words on these squares of one grid are on another, if they're there.
pub fn find_again(before: Grid, squares: [Int], after: Grid) -> List<Int> {
  require every was in squares { before.has_word(was) }
  claim every was in squares {
    every square in 0..after.squares.size {
      if is_match(before, was, after, square) { result.has(square) }
    }
  }

  claim every square in result {
    after.has_word(square)
      and any was in squares { is_same_word(before.squares[was], after.squares[square]) }
  }

  if squares.is_empty() { return [] }
  new_squares = after.index()
  squares.filter_map(was => new_squares.get(before.word(was).key()))
}

// Puts a word in the first gap, or in a new row. Returns none if there's no room, or if the word
// is there already.
pub fn with_word(board: Board, word: Word) -> Board? {
  // The word is added, and nothing else is.
  claim if result is some(after) {
    after.grid.squares.has(word) and every square, now in after.grid.squares {
      now is none
        or now == word
        or (square < board.grid.squares.size and now == board.grid.squares[square])
    }
  }

  // The other words keep their groups, and the groups their order.
  claim if result is some(after) and first_repeat(board.grid.squares) returns _ {
    follows(after.order, board.order) and every square, was in board.grid.squares {
      was is none or after.paints[square] == board.paints[square]
    }
  }

  // It's refused only if it's there already, or if there's no room.
  claim if result is none {
    (any square in board.grid.squares { is_same_word(square, word) })
      or (board.grid.rows() == max_rows and not board.grid.squares.has(none))
  }

  // No other word moves.
  claim if result is some(after) {
    after.grid.columns == board.grid.columns and every square, was in board.grid.squares {
      was is none or after.grid.squares[square] == was
    }
  }

  // The stars and locks stay, and the word joins a locked group only if every paint is locked.
  claim if result is some(after) and first_repeat(board.grid.squares) returns _ {
    has_same_stars(after, board) and has_same_locks(after, board)
  }

  claim if result is some(after) and (any paint: Paint { not board.locks.has(paint) }) {
    every square, now in after.grid.squares {
      now is none or board.grid.has_word(square) or not board.locks.has(after.paints[square])
    }
  }

  if board.grid.index().has(word.key()) { return none }
  var squares = copy board.grid.squares
  gap = squares.find(none) else squares.size
  if gap == squares.size {
    if board.grid.rows() == max_rows { return none }
    squares.grow_by(board.grid.columns, none)
  }

  squares[gap] = word
  added = with_grid(board, Grid { columns: board.grid.columns, squares })
  var paints = copy added.paints
  if board.locks.has(paints[gap]) and unlocked_paint_near(board, gap) is some(paint) {
    paints[gap] = paint
  }

  regrouped = Board(added.grid, paints, wished: board.order)
  prove if first_repeat(board.grid.squares) returns _ {
    every square in 0..board.paints.size {
      if board.grid.has_word(square) {
        regrouped.grid.has_word(square) and regrouped.paints[square] == board.paints[square]
      }
    }
  }

  proof groups_stay_with_their_words(board, regrouped)
  regrouped.protecting(board.stars, board.locks)
}

// The group of the nearest word that isn't locked, or else a color for a new group.
fn unlocked_paint_near(board: Board, square: Int) -> Paint? {
  claim if result is some(paint) {
    not board.locks.has(paint)
  } else {
    every paint: Paint { board.locks.has(paint) }
  }

  (row, column) = board.grid.position(square)
  unlocked = board.grid.filled().filter(other => not board.locks.has(board.paints[other]))
  nearest = unlocked.min_by(other => {
    (other_row, other_column) = board.grid.position(other)
    (other_row - row).abs() + (other_column - column).abs()
  })

  if nearest is some(other) { return board.paints[other] }
  Paint.all.first_where(paint => not board.locks.has(paint))
}

// The words that the child would have to find again.
pub fn moved_words(before: Grid, after: Grid) -> List<Text> {
  // The parent is warned of every word that's in another row or column.
  claim every was in 0..before.squares.size {
    every square, held in after.squares {
      if is_match(before, was, after, square) and before.position(was) != after.position(square) {
        held is some(word) and result.has(word.text)
      }
    }
  }

  old_squares = before.index()
  after.filled().filter_map(square => {
    word = after.word(square)
    has_moved =
      old_squares.get(word.key()) is some(was) and before.position(was) != after.position(square)
    if has_moved { some(word.text) } else { none }
  })
}

// The urgent words that aren't on the new grid, and so would lose their stars.
pub fn lost_stars(board: Board, grid: Grid) -> List<Text> {
  claim every was in board.stars {
    if not (any square in grid.squares { is_same_word(board.grid.squares[was], square) }) {
      result.has(board.grid.word(was).text)
    }
  }

  if board.stars.is_empty() { return [] }
  new_squares = grid.index()
  lost = board.stars.filter(was => not new_squares.has(board.grid.word(was).key()))
  lost.map(was => board.grid.word(was).text)
}

fn inherited_paints(board: Board, grid: Grid) -> List<Paint?> {
  claim result.size == grid.squares.size
  claim every was in 0..board.grid.squares.size {
    every square in 0..grid.squares.size {
      if is_match(board.grid, was, grid, square) { result[square] == board.paints[was] }
    }
  }

  var paints = List<Paint?>.filled(grid.squares.size, none)
  (old_squares, new_squares) = (board.grid.index(), grid.index())
  for key, was in old_squares {
    invariant every done, from in old_squares {
      if not _rest.has(done) and new_squares.get(done) is some(to) {
        paints[to] == board.paints[from]
      }
    }

    (row, column) = board.grid.position(was)
    if new_squares.get(key) is some(square) {
      paints[square] = board.paints[was]
    } else if grid.step_from(0, row, column) is some(square) and grid.has_word(square) {
      paints[square] = paints[square] else board.paints[was]
    }
  }

  paints
}

fn nearest_paint(row: [Paint?], column: Int) -> Paint? {
  require 0 <= column < row.size
  claim if row[column] is not none { result == row[column] }

  painted = List.filled_by(row.size, at => at).filter(at => row[at] is not none)
  row[try painted.min_by(at => (at - column).abs())]
}

// Whether a square of one grid and a square of another have the same word.
pub spec fn is_match(before: Grid, was: Int, after: Grid, square: Int) -> Bool {
  first_repeat(before.squares) returns _
    and first_repeat(after.squares) returns _
    and 0 <= was < before.squares.size
    and 0 <= square < after.squares.size
    and before.squares[was] is some(one)
    and after.squares[square] is some(other)
    and one.key() returns _
    and other.key() returns _
    and one.key() == other.key()
}
