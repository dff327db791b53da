import ./helpers { small_board }
import ./typing { read_grid }

fn paints_after(text: Str) -> List<Paint> {
  board = with_grid(small_board(), read_grid(text))
  board.grid.filled().map(square => board.paints[square])
}

test "a word keeps its group wherever it's retyped" {
  expect paints_after("Help!, stop, 🙋 I") == [:blue, :green, :yellow]
}

test "a new word takes over from the one that it replaces" {
  expect paints_after("I, want, run") == [:yellow, :yellow, :green]
}

test "a word that's added joins its nearest neighbor" {
  expect paints_after("I, want, go, now")[3] == :green
}

test "a new row is a new group, and is scanned last" {
  before = small_board().reordered([:blue])
  after = with_grid(before, read_grid("yes no\nI want go\nmore - stop\nhelp"))
  expect after.paints[..2] == [Paint.pink, Paint.pink]
  expect after.order == [:blue, :yellow, :green, :pink]
}

test "a word has moved only if its row or its column has changed" {
  before = small_board().grid
  expect moved_words(before, read_grid("I want go now\nmore - stop\nhelp")) == []
  expect moved_words(before, read_grid("I go\nmore stop\nhelp")) == ["go", "stop"]
}

test "a full board grows by a row, until it has ten" {
  board = with_grid(small_board(), read_grid("I want"))
  expect with_word(board, Word { text: "go" })?.grid == read_grid("I want\ngo")
  expect with_word(board, Word { text: "Want" }) is none

  tall = with_grid(board, read_grid("a\nb\nc\nd\ne\nf\ng\nh\ni\nj"))
  expect with_word(tall, Word { text: "go" }) is none
}
