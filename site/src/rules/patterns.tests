import ./layout { Layout }
import ./typing { read_grid }
import ./word { Word }

fn groups(pattern: Pattern, text: Str) -> List<List<Int>> {
  Layout(pattern.apply(read_grid(text))).groups.map(group => group.squares)
}

test "each pattern makes the groups that it's named for" {
  text = "a b c d e f\ng h i j k l"
  expect groups(:rows, text) == [[0, 1, 2, 3, 4, 5], [6, 7, 8, 9, 10, 11]]
  expect groups(:columns, text) == [[0, 6], [1, 7], [2, 8], [3, 9], [4, 10], [5, 11]]
  expect groups(:quarters, text) == [[0, 1, 2], [3, 4, 5], [6, 7, 8], [9, 10, 11]]
  expect groups(:blocks, text) == [[0, 1, 6, 7], [2, 3, 8, 9], [4, 5, 10, 11]]
}

test "there are enough colors for every pattern at every size" {
  (columns, rows) = (each(1..=12), each(1..=10))
  grid = Grid { columns, squares: List.filled_by(columns * rows, at => Word.parse("w{at}")) }
  expect Pattern.all.all(pattern => pattern.apply(grid).paints.size == columns * rows)
}

test "a pattern clears the locks, even if it leaves the groups as they were, and keeps the stars" {
  rows = Pattern.rows.apply(read_grid("a b\nc d"))
  expect Pattern.rows.regroup(rows.protecting([2], [:green])) == rows.protecting([2], [])
}
