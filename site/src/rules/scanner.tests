import ./board { Paint }
import ./grid { Columns }
import ./helpers { board_from }

// The model is a queue of all that will be lit if nothing is pressed.
test "the highlight agrees with a queue of what's to be lit" (
  columns: Columns,
  squares: List<Paint?>,
  passes: Passes,
  pauses: List<u8>,
) {
  layout = Layout(board_from(columns, squares, []))
  groups = layout.groups.map(group => group.squares)
  var scanner = Scanner(layout, passes), coming = copy groups
  for pause in pauses {
    for _ in 0..pause % 12 {
      scanner.move_on()
      _ = coming.remove(0)
      if coming.is_empty() { coming = copy groups }
      expect scanner.lit() == coming[0]
    }

    if coming[0].size == 1 {
      expect scanner.press() == coming[0][0]
      coming = copy groups
    } else {
      expect scanner.press() is none
      words: List<List<Int>> = coming[0].map(square => [square])
      coming = if passes == :twice { words + words } else { words }
    }

    expect scanner.lit() == coming[0]
  }
}
