import ./typing { read_grid }

test "rows that a lock has cut up are joined until there's a paint for each piece" {
  grid = read_grid("a b c\nd e f\ng h i")
  (neighbors, words) = (Neighbors(grid), grid.filled().filter(square => square % 3 != 1))
  expect neighbors.row_pieces(words, 3, 6) == [[0], [2], [3], [5], [6], [8]]
  expect neighbors.row_pieces(words, 3, 2)?.map(piece => piece.sorted()).sorted()
    == [[0, 3, 6], [2, 5, 8]]
  expect neighbors.row_pieces(words, 3, 1) is none
}
