// A grid of words that has been painted into scanning groups.
import json { Json }
import ./grid { Grid }

// Each group has a color of its own, which it keeps wherever it comes in the scan.
pub table Paint | label: Str {
  yellow        | "Yellow"
  green         | "Green"
  blue          | "Blue"
  pink          | "Pink"
  orange        | "Orange"
  purple        | "Purple"
  teal          | "Teal"
  red           | "Red"
  lime          | "Lime"
  brown         | "Brown"
  indigo        | "Indigo"
  gray          | "Gray"
}

// `paints` has a color for each square, and `order` has the groups as they're scanned. `stars` has
// the squares of the urgent words, and `locks` has the groups that no suggestion may change.
pub type Board {
  pub readonly grid: Grid,
  pub readonly paints: List<Paint>,
  pub readonly order: List<Paint>,
  pub readonly stars: List<Int> = [],
  pub readonly locks: List<Paint> = [],
}
  claim @paints.size == @grid.squares.size
  // Every word's group has a turn, and only one.
  // allow(slow-guard): a grid has at most 120 squares.
  claim every square in 0..@paints.size {
    if @grid.has_word(square) { @order.has(@paints[square]) }
  }
  // allow(slow-guard): there are only twelve paints, so a long list soon repeats one and fails.
  claim every later in 0..@order.size {
    every earlier in 0..later { @order[earlier] != @order[later] }
  }
  // Nobody waits for a group that has no words.
  // allow(slow-guard): a grid has at most 120 squares.
  claim every paint in @order { is_in_use(@grid, @paints, paint) }
  // A star is on a word, and a lock is on a group.
  claim every square in @stars { @grid.has_word(square) }
  // allow(slow-guard): there are at most twelve groups.
  claim every paint in @locks { @order.has(paint) }
  // Both are sorted, so boards that have the same ones are equal.
  claim every at in 1..@stars.size { @stars[at - 1] < @stars[at] }
  claim every at in 1..@locks.size { Int(@locks[at - 1]) < Int(@locks[at]) }

pub Board is Json

fn is_in_use(grid: Grid, paints: [Paint], paint: Paint) -> Bool {
  any square in 0..paints.size { grid.has_word(square) and paints[square] == paint }
}

// The groups are scanned in the order that's `wished` for. Those that it leaves out come last, in
// reading order, and those with no words are dropped.
pub fn Board.new(grid: Grid, paints: [Paint], wished: [Paint] = []) -> Board {
  require paints.size == grid.squares.size
  claim result.grid == grid and result.paints == paints and not result.is_protected()
  claim is_ranked(result.order, grid, paints, wished) and follows(result.order, wished)

  var order = List<Paint>()
  for at, paint in wished {
    invariant every other in order { rank(grid, paints, wished, other) < at }
    invariant every other in wished[..at] {
      if is_in_use(grid, paints, other) { order.has(other) }
    }

    if not order.has(paint) and is_in_use(grid, paints, paint) { order.push(paint) }
  }

  for square, paint in paints {
    invariant every other in order { rank(grid, paints, wished, other) < wished.size + square }
    invariant every other in wished {
      if is_in_use(grid, paints, other) { order.has(other) }
    }

    invariant every done in 0..square {
      if grid.has_word(done) { order.has(paints[done]) }
    }

    if grid.has_word(square) and not order.has(paint) { order.push(paint) }
  }

  Board { grid: copy grid, paints, order }
}

// The groups that were wished for come first, and in that order.
pub spec fn follows(order: [Paint], wished: [Paint]) -> Bool {
  every later in 0..order.size {
    every earlier in 0..later {
      if wished.find(order[later]) is some(second) {
        wished.find(order[earlier]) is some(first) and first < second
      }
    }
  }
}

spec fn is_ranked(order: [Paint], grid: Grid, paints: [Paint], wished: [Paint]) -> Bool {
  every later in 0..order.size {
    every earlier in 0..later {
      rank(grid, paints, wished, order[earlier]) < rank(grid, paints, wished, order[later])
    }
  }
}

// Of two groups, the one with the lower rank is scanned first.
spec fn rank(grid: Grid, paints: [Paint], wished: [Paint], paint: Paint) -> Int {
  wished.find(paint) else (wished.size + first_word(grid, paints, paint))
}

spec fn first_word(grid: Grid, paints: [Paint], paint: Paint) -> Int {
  range_list(0, paints.size).find_where(square => grid.has_word(square) and paints[square] == paint)
    else paints.size
}

pub proof fn groups_stay_with_their_words(before: Board, after: Board) {
  spec words_stay = every square in 0..before.paints.size {
    if before.grid.has_word(square) {
      after.grid.has_word(square) and after.paints[square] == before.paints[square]
    }
  }

  claim if words_stay {
    every paint in before.order { after.order.has(paint) }
  }
}

pub fn Board.is_protected(self) -> Bool { not @stars.is_empty() or not @locks.is_empty() }

// The board with just these stars and locks, apart from any that have no word or group to be on.
pub fn Board.protecting(self, stars: [Int], locks: [Paint]) -> Board {
  claim result.grid == @grid and result.paints == @paints and result.order == @order
  claim every square: Int {
    result.stars.has(square) == (stars.has(square) and @grid.has_word(square))
  }

  claim every paint: Paint {
    result.locks.has(paint) == (locks.has(paint) and @order.has(paint))
  }

  Board {
    ..copy self,
    stars: @grid.filled().filter(square => stars.has(square)),
    locks: Paint.all.filter(paint => locks.has(paint) and @order.has(paint)),
  }
}

pub spec fn has_same_stars(one: Board, other: Board) -> Bool {
  every square: Int { one.stars.has(square) == other.stars.has(square) }
}

pub spec fn has_same_locks(one: Board, other: Board) -> Bool {
  every paint: Paint { one.locks.has(paint) == other.locks.has(paint) }
}

pub fn Board.with_stars(self, squares: [Int], is_urgent: Bool) -> Board {
  claim result.grid == @grid and result.paints == @paints and result.order == @order
  claim has_same_locks(result, self)
  claim every square: Int {
    result.stars.has(square)
      == if squares.has(square) and @grid.has_word(square) { is_urgent } else { @stars.has(square) }
  }

  others = @stars.filter(square => not squares.has(square))
  @protecting(if is_urgent { others + squares } else { others }, @locks)
}

pub fn Board.with_lock(self, paint: Paint, is_locked: Bool) -> Board {
  claim result.grid == @grid and result.paints == @paints and result.order == @order
  claim has_same_stars(result, self)
  claim every other in @order {
    result.locks.has(other) == if other == paint { is_locked } else { @locks.has(other) }
  }

  locks = @order.filter(other => if other == paint { is_locked } else { @locks.has(other) })
  @protecting(@stars, locks)
}

// Moves these squares' words into one group.
pub fn Board.painted(self, squares: [Int], paint: Paint) -> Board {
  claim result.grid == @grid and follows(result.order, @order)
  claim every square in 0..@paints.size {
    result.paints[square]
      == if squares.has(square) and @grid.has_word(square) { paint } else { @paints[square] }
  }

  // Every star stays, and so does the lock of each group that still has a word.
  claim has_same_stars(result, self)
  claim every group: Paint {
    result.locks.has(group) == (@locks.has(group) and result.order.has(group))
  }

  paints = List.filled_by(@paints.size, square => {
    if squares.has(square) and @grid.has_word(square) { paint } else { @paints[square] }
  })

  Board(@grid, paints, wished: @order).protecting(@stars, @locks)
}

pub fn Board.reordered(self, order: [Paint]) -> Board {
  claim result.grid == @grid and result.paints == @paints and follows(result.order, order)
  claim has_same_stars(result, self) and has_same_locks(result, self)

  Board(@grid, @paints, wished: order).protecting(@stars, @locks)
}

// Where a group comes in the scan, counting from 1. A new one would come last.
pub fn Board.turn_of(self, paint: Paint) -> Int {
  claim if @order.has(paint) { @order[result - 1] == paint } else { result == @order.size + 1 }

  (@order.find(paint) else @order.size) + 1
}

// A color for a new group, if there's one left.
pub fn Board.spare_paint(self) -> Paint? { Paint.all.first_where(paint => not @order.has(paint)) }
