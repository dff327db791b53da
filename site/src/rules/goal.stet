// What a search has to work with: a plan's board, phrases and pace, as plain numbers.
import ./board { Board, Paint }
import ./layout { Layout }
import ./patches { Neighbors }
import ./phrases { Phrase }
import ./sketch { Sketch }
import ./steps { Pace }

// The words that are in no phrase still get used now and then.
const unlisted_share = 0.04

// `shares` has each square's part of all the words that are said. Only the `free_words` may be
// repainted, and only with the `free_paints`.
pub data Goal {
  original: Sketch,
  words: List<Int>,
  neighbors: Neighbors,
  shares: List<F64>,
  pace: Pace,
  longest_wait: Int,
  free_words: List<Int>,
  free_paints: List<Int>,
}

pub fn Goal.new(board: Board, phrases: [Phrase], pace: Pace) -> Goal {
  words = board.grid.filled()
  var uses = List.filled(board.paints.size, 0.0)
  for phrase in phrases {
    for square in phrase.squares() { uses[square] += F64(phrase.times) }
  }

  total = max(uses.sum(), 1.0)
  Goal {
    original: Sketch.of(board),
    words,
    neighbors: Neighbors(board.grid),
    shares: uses.map(used => used / total + unlisted_share / F64(words.size)),
    pace,
    longest_wait: Layout(board).longest_wait(),
    free_words: words.filter(square => not board.locks.has(board.paints[square])),
    free_paints: Paint.all.filter(paint => not board.locks.has(paint)).map(paint => Int(paint)),
  }
}
