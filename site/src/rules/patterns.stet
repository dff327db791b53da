// The usual ways to group a board, which are a place to start painting from.
import ./board { Board, Paint, has_same_stars }
import ./grid { Grid }

pub table Pattern | label: Str {
  rows            | "Rows"
  columns         | "Columns"
  quarters        | "Quarters"
  blocks          | "Blocks"
}

pub fn Pattern.apply(self, grid: Grid) -> Board {
  claim result.grid == grid and not result.is_protected()

  paints = List.filled_by(grid.squares.size, square => {
    Paint.all[@group_at(square / grid.columns, square % grid.columns, grid)]
  })

  Board(grid, paints)
}

// This replaces all of a board's groups, so their locks go with them.
pub fn Pattern.regroup(self, board: Board) -> Board {
  claim result.grid == board.grid and has_same_stars(result, board) and result.locks.is_empty()

  @apply(board.grid).protecting(board.stars, [])
}

fn Pattern.group_at(self, row: Int, column: Int, grid: Grid) -> Int {
  (down, across) = match self {
    :rows => (grid.rows(), 1)
    :columns => (1, Int(grid.columns))
    :quarters => (2, 2)
    :blocks => (min(grid.rows().ceil_div(2), 3), min(grid.columns.ceil_div(2), 4))
  }

  row * down / grid.rows() * across + column * across / grid.columns
}
