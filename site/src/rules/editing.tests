import ./grid { Columns }
import ./helpers { board_from, small_board }
import ./typing { read_grid }

fn paints_after(text: Str) -> List<Paint> {
  board = with_grid(small_board(), read_grid(text))
  board.grid.filled().map(square => board.paints[square])
}

test "a word keeps its group wherever it's retyped" {
  expect paints_after("Help!, stop, 🙋 I") == [:blue, :green, :yellow]
}

test "a new word takes over from the one that it replaces" {
  expect paints_after("I, want, run") == [:yellow, :yellow, :green]
}

test "a word that's added joins its nearest neighbor" {
  expect paints_after("I, want, go, now")[3] == :green
}

test "a new row is a new group, and is scanned last" {
  before = small_board().reordered([:blue])
  after = with_grid(before, read_grid("yes no\nI want go\nmore - stop\nhelp"))
  expect after.paints[..2] == [Paint.pink, Paint.pink]
  expect after.order == [:blue, :yellow, :green, :pink]
}

test "a word has moved only if its row or its column has changed" {
  before = small_board().grid
  expect moved_words(before, read_grid("I want go now\nmore - stop\nhelp")) == []
  expect moved_words(before, read_grid("I go\nmore stop\nhelp")) == ["go", "stop"]
}

test "a full board grows by a row, until it has ten" {
  board = with_grid(small_board(), read_grid("I want"))
  expect with_word(board, Word { text: "go" })?.grid == read_grid("I want\ngo")
  expect with_word(board, Word { text: "Want" }) is none

  tall = with_grid(board, read_grid("a\nb\nc\nd\ne\nf\ng\nh\ni\nj"))
  expect with_word(tall, Word { text: "go" }) is none
}

test "a new word goes in the first gap, and the other words stay in their groups" (
  columns: Columns,
  squares: List<Paint?>,
  order: List<Paint>,
) {
  board = board_from(columns, squares, order)
  words = board.grid.filled()
  expect with_word(board, Word { text: "W{words[words.size - 1]}!" }) is none

  added = with_word(board, Word { text: "new" })
  expect (added is none) == (words.size == columns * 10)
  after = added else return
  gap = words.find_where(square => not board.grid.has_word(square + 1)) else panic("it has no end")
  expect after.grid.word(gap + 1).text == "new" and after.order.starts_with(board.order)
  expect words.all(square => after.paints[square] == board.paints[square])
}

test "a star stays with its word wherever it's retyped, and isn't passed on" {
  before = small_board().protecting([2, 5, 6], [])
  expect with_grid(before, read_grid("🆘 Help!, I, run\nstop, more, want")).stars == [0, 3]
}

fn locks_after(text: Str) -> List<Paint> {
  with_grid(small_board().protecting([], [:green, :blue]), read_grid(text)).locks
}

test "a lock stays while its group has a word, or one that was typed over it" {
  expect locks_after("help, stop") == [:green, :blue]
  expect locks_after("I want go\nmore - stop\nplease") == [:green, :blue]
  expect locks_after("I want go\nmore - stop") == [:green]
}

test "a new row that's given the color of a group that has gone doesn't get its lock" {
  text = "yes no\nI want go\nmore - stop"
  expect paints_after(text)[0] == :blue and locks_after(text) == [:green]
}

fn paint_of_added(board: Board) -> Paint? {
  after = try with_word(board, Word { text: "new" })
  after.paints[try after.grid.index().get(["new"])]
}

test "a word that's added passes over a locked group, for the nearest that isn't" {
  expect paint_of_added(small_board().protecting([], [:blue])) == Paint.yellow
  expect paint_of_added(small_board().protecting([], [:yellow])) == Paint.green
  expect paint_of_added(small_board().protecting([], [:yellow, :green])) == Paint.blue
  expect paint_of_added(small_board().protecting([], Paint.all)) == Paint.pink
}

test "a word that's added joins a locked group only if all twelve are locked" {
  grid = read_grid("a b c d e f g h i j k l")
  twelve = Board(grid, Paint.all).protecting([], Paint.all)
  expect paint_of_added(twelve) == Paint.gray
  expect paint_of_added(twelve.with_lock(:teal, false)) == Paint.teal
}
