// A board's stars and locks are its protection. This is what they ask of a regrouping.
import ./board { Board, Paint }
import ./layout { Layout }
import ./steps { Pace }
import ./tally { for_square, ms_for_word, word_ms, word_waits }

// No urgent word has more waits, or takes even a millisecond longer.
pub spec fn spares_urgent_words(before: Board, after: Board, pace: Pace) -> Bool {
  every square in before.stars {
    for_square(Layout(after), square, :waits) <= for_square(Layout(before), square, :waits)
      and ms_for_word(Layout(after), square, pace) <= ms_for_word(Layout(before), square, pace)
  }
}

// Each locked group has the same color, the same turn and exactly the same words.
pub spec fn spares_locked_groups(before: Board, after: Board) -> Bool {
  every paint in before.locks { is_same_group(before, after, paint) }
}

spec fn is_same_group(before: Board, after: Board, paint: Paint) -> Bool {
  after.order.find(paint) == before.order.find(paint) and every square in 0..before.paints.size {
    is_in_group(after, square, paint) == is_in_group(before, square, paint)
  }
}

pub spec fn honors_protection(before: Board, after: Board, pace: Pace) -> Bool {
  after.stars == before.stars
    and after.locks == before.locks
    and spares_urgent_words(before, after, pace)
    and spares_locked_groups(before, after)
}

spec fn is_in_group(board: Board, square: Int, paint: Paint) -> Bool {
  board.grid.has_word(square) and board.paints[square] == paint
}

pub fn keeps_protection(before: Board, after: Board, pace: Pace) -> Bool {
  require after.grid == before.grid
  claim result == honors_protection(before, after, pace)

  if after.stars != before.stars or after.locks != before.locks { return false }
  (was, now) = (Layout(before), Layout(after))
  for square in before.stars {
    if word_waits(now, square) > word_waits(was, square) { return false }
    if word_ms(now, square, pace) > word_ms(was, square, pace) { return false }
  }

  before.locks.all(paint => keeps_group(before, after, paint))
}

fn keeps_group(before: Board, after: Board, paint: Paint) -> Bool {
  require after.grid == before.grid
  claim result == is_same_group(before, after, paint)

  for square, was in before.paints {
    if before.grid.has_word(square) and (was == paint) != (after.paints[square] == paint) {
      return false
    }
  }

  after.order.find(paint) == before.order.find(paint)
}
