// The words that wait longer after a change.
import ./board { Board }
import ./editing { is_match }
import ./grid { is_same_word }
import ./layout { Layout }
import ./tally { for_square, word_waits }

// The word is on this `square` after the change, and these are its waits.
pub data Delay { key square: Int, before: Int, after: Int }

// Every word that has more waits after a regrouping.
pub fn all_delays(before: Board, after: Board) -> List<Delay> {
  require after.grid == before.grid
  claim every square: Int {
    result.any(delay => delay.square == square)
      == (for_square(Layout(after), square, :waits) > for_square(Layout(before), square, :waits))
  }

  claim every delay in result {
    delay.before == for_square(Layout(before), delay.square, :waits)
      and delay.after == for_square(Layout(after), delay.square, :waits)
  }

  // The largest rise is first, and ties are in reading order, so no word is there twice.
  claim every at in 1..result.size {
    spec (one, next) = (result[at - 1], result[at])
    one.after - one.before > next.after - next.before
      or (one.after - one.before == next.after - next.before and one.square < next.square)
  }

  (old_layout, new_layout) = (Layout(before), Layout(after))
  var delays = List<Delay>()
  for square in 0..before.paints.size {
    invariant every delay in delays {
      0 <= delay.square < square
        and delay.before == for_square(old_layout, delay.square, :waits)
        and delay.after == for_square(new_layout, delay.square, :waits)
        and delay.after > delay.before
    }

    invariant every done in 0..square {
      if for_square(new_layout, done, :waits) > for_square(old_layout, done, :waits) {
        delays.any(delay => delay.square == done)
      }
    }

    invariant every later in 0..delays.size {
      every earlier in 0..later { delays[earlier].square < delays[later].square }
    }

    if not before.grid.has_word(square) { continue }
    delay = Delay {
      square,
      before: word_waits(old_layout, square),
      after: word_waits(new_layout, square),
    }

    if delay.after > delay.before { delays.push(delay) }
  }

  delays.sort_by(delay => (delay.before - delay.after, delay.square))
  delays
}

// The urgent words that have more waits after a parent's own change, which may have moved them.
pub fn urgent_delays(before: Board, after: Board) -> List<Delay> {
  claim every was in before.stars {
    every square in 0..after.grid.squares.size {
      spec (from, to) =
        (for_square(Layout(before), was, :waits), for_square(Layout(after), square, :waits))
      if is_match(before.grid, was, after.grid, square) and to > from {
        any delay in result {
          delay.square == square and delay.before == from and delay.after == to
        }
      }
    }
  }

  // No other word is named.
  claim every delay in result {
    delay.after > delay.before and any was in before.stars {
      is_same_word(before.grid.squares[was], after.grid.squares[delay.square])
        and delay.before == for_square(Layout(before), was, :waits)
        and delay.after == for_square(Layout(after), delay.square, :waits)
    }
  }

  if before.stars.is_empty() { return [] }
  (old_layout, new_layout, new_squares) = (Layout(before), Layout(after), after.grid.index())
  before.stars.filter_map(was => {
    square = try new_squares.get(before.grid.word(was).key())
    delay = Delay {
      square,
      before: word_waits(old_layout, was),
      after: word_waits(new_layout, square),
    }

    if delay.after > delay.before { some(delay) } else { none }
  })
}
