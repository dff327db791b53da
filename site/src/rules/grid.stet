// Where the words are. A child learns these positions, so a grid knows nothing about groups, and
// regrouping has no need to touch it.
import ./word { Word }

pub const max_columns = 12
pub const max_rows = 10
pub const max_squares = max_columns * max_rows

pub type Columns = Int where 1 <= it <= max_columns

// A square is known by its position in `squares`, which is in reading order. It may be a gap.
pub data Grid { columns: Columns, squares: List<Word?> }
  where squares.size <= columns * max_rows
    and squares.size % columns == 0
    and squares.any(square => square is not none)
    and first_repeat(squares) is none

pub fn Grid.rows(self) -> Int { @squares.size / @columns }

pub fn Grid.has_word(self, square: Int) -> Bool {
  0 <= square < @squares.size and @squares[square] is not none
}

// The squares that have a word, in reading order.
pub fn Grid.filled(self) -> List<Int> {
  claim every square: Int { result.has(square) == @has_word(square) }
  claim every later in 0..result.size {
    every earlier in 0..later { result[earlier] < result[later] }
  }

  var found = List<Int>()
  for square in 0..@squares.size {
    if @has_word(square) { found.push(square) }
  }

  found
}

pub fn Grid.word(self, square: Int) -> read Word {
  @squares[square] else panic("this square is a gap")
}

// The square for each word's key.
pub fn Grid.index(self) -> Map<List<Text>, Int> {
  claim every key, square in result {
    0 <= square < @squares.size and has_key(@squares[square], key)
  }

  claim every square in @squares {
    if square is some(word) and word.key() returns key { result.has(key) }
  }

  claim if first_repeat(@squares) returns _ {
    every square, held in @squares {
      if held is some(word) and word.key() returns key { result.get(key) == square }
    }
  }

  Map.of(@filled(), square => (@word(square).key(), square))
}

// A square's row and column.
pub fn Grid.position(self, square: Int) -> (Int, Int) {
  claim if square >= 0 {
    result.0 * @columns + result.1 == square and 0 <= result.1 < @columns
  }

  (square / @columns, square % @columns)
}

// The square that's so many rows down and columns across, unless that's off the board.
pub fn Grid.step_from(self, square: Int, down: Int, across: Int) -> Int? {
  (row, column) = (square / @columns + down, square % @columns + across)
  if 0 <= row < @rows() and 0 <= column < @columns { row * @columns + column } else { none }
}

// The nearest word in one direction, stepping over gaps.
pub fn Grid.next_word(self, square: Int, down: Int, across: Int) -> Int? {
  next = try @step_from(square, down, across)
  if @has_word(next) { next } else { @next_word(next, down, across) }
}

// A word that was on two squares could be in two groups, so a grid never has one.
pub fn first_repeat(squares: [Word?]) -> Word? {
  claim (result is none) == every later in 0..squares.size {
    every earlier in 0..later { not is_same_word(squares[earlier], squares[later]) }
  }

  claim if result is not none {
    any later in 0..squares.size {
      squares[later] == result
        and any earlier in 0..later { is_same_word(squares[earlier], result) }
    }
  }

  claim if result is none {
    every square in squares {
      if square is some(word) { word.key() returns _ }
    }
  }

  var seen = Set<List<Text>>()
  spec var at = 0
  for square in squares {
    invariant every key in seen {
      any earlier in 0..at { squares[earlier] is some(word) and word.key() == key }
    }

    invariant every earlier in 0..at {
      if squares[earlier] is some(word) { seen.has(word.key()) }
    }

    spec at += 1
    word = square else continue
    key = word.key()
    if seen.has(key) { return word }
    seen.add(key)
  }

  none
}

pub spec fn is_same_word(one: Word?, other: Word?) -> Bool {
  one is some(first) and other is some(second) and first.key() == second.key()
}

pub proof fn no_word_is_on_two_squares(grid: Grid, one: Int, other: Int) {
  require 0 <= one < grid.squares.size and 0 <= other < grid.squares.size
  claim if first_repeat(grid.squares) returns _
      and is_same_word(grid.squares[one], grid.squares[other]) {
    one == other
  }
}

pub spec fn has_key(square: Word?, key: [Text]) -> Bool {
  square is some(word) and word.key() == key
}
