import ./grid { Columns }
import ./helpers { board_from }

test "a sketch turns back into its board" (
  columns: Columns,
  squares: List<Paint?>,
  order: List<Paint>,
) {
  board = board_from(columns, squares, order)
  expect Sketch.of(board).board(board) == board
}
