import ./board { Board, Paint }
import ./grid { Grid }
import ./patterns { Pattern }
import ./word { Word }

// The groups are {I, want, more}, {go, stop} and {help}, in that order.
//
//     I     want  go
//     more  -     stop
//     help  -     -
pub fn small_board() -> Board {
  words = ["I", "want", "go", "more", "", "stop", "help", "", ""]
  paints: List<Paint> = [:yellow, :yellow, :green, :yellow, :red, :green, :blue, :red, :red]
  Board(Grid { columns: 3, squares: words.map(text => Word.parse(text)) }, paints)
}

// Yellow is "stop", and green is "go", "more" and "help".
pub fn lone_stop_board() -> Board {
  words = ["stop", "", "", "go", "more", "help"]
  Pattern.rows.apply(Grid { columns: 3, squares: words.map(text => Word.parse(text)) })
}

// Makes a board out of generated values, where none is a gap. Its first square always has a word,
// and each word is named after its square, as "w7" is.
pub fn board_from(columns: Int, squares: [Paint?], order: [Paint]) -> Board {
  size = min(squares.size / columns + 1, 10) * columns
  paints = List.filled_by(size, at => if at < squares.size { squares[at] } else { none })
  words = List.filled_by(size, at => {
    Word.parse(if at == 0 or paints[at] is not none { "w{at}" } else { "" })
  })

  Board(Grid { columns, squares: words }, paints.map(paint => paint else :gray), wished: order)
}
