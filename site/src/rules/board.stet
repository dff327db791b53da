// A grid of words that has been painted into scanning groups.
import json { Json }
import ./grid { Grid }

// Each group has a color of its own, which it keeps wherever it comes in the scan.
pub table Paint | label: Str {
  yellow        | "Yellow"
  green         | "Green"
  blue          | "Blue"
  pink          | "Pink"
  orange        | "Orange"
  purple        | "Purple"
  teal          | "Teal"
  red           | "Red"
  lime          | "Lime"
  brown         | "Brown"
  indigo        | "Indigo"
  gray          | "Gray"
}

// `paints` has a color for each square, and `order` has the groups as they're scanned.
pub type Board {
  pub readonly grid: Grid,
  pub readonly paints: List<Paint>,
  pub readonly order: List<Paint>,
}
  claim @paints.size == @grid.squares.size
  // Every word's group has a turn, and only one.
  // allow(slow-guard): a grid has at most 120 squares.
  claim every square in 0..@paints.size {
    if @grid.has_word(square) { @order.has(@paints[square]) }
  }
  // allow(slow-guard): there are only twelve paints, so a long list soon repeats one and fails.
  claim every later in 0..@order.size {
    every earlier in 0..later { @order[earlier] != @order[later] }
  }
  // Nobody waits for a group that has no words.
  // allow(slow-guard): a grid has at most 120 squares.
  claim every paint in @order { is_in_use(@grid, @paints, paint) }

pub Board is Json

fn is_in_use(grid: Grid, paints: [Paint], paint: Paint) -> Bool {
  any square in 0..paints.size { grid.has_word(square) and paints[square] == paint }
}

// The groups are scanned in the order that's `wished` for. Those that it leaves out come last, in
// reading order, and those with no words are dropped.
pub fn Board.new(grid: Grid, paints: [Paint], wished: [Paint] = []) -> Board {
  require paints.size == grid.squares.size
  claim result.grid == grid and result.paints == paints
  claim is_ranked(result.order, grid, paints, wished) and follows(result.order, wished)

  var order = List<Paint>()
  for at, paint in wished {
    invariant every other in order { rank(grid, paints, wished, other) < at }
    invariant every other in wished[..at] {
      if is_in_use(grid, paints, other) { order.has(other) }
    }

    if not order.has(paint) and is_in_use(grid, paints, paint) { order.push(paint) }
  }

  for square, paint in paints {
    invariant every other in order { rank(grid, paints, wished, other) < wished.size + square }
    invariant every other in wished {
      if is_in_use(grid, paints, other) { order.has(other) }
    }

    invariant every done in 0..square {
      if grid.has_word(done) { order.has(paints[done]) }
    }

    if grid.has_word(square) and not order.has(paint) { order.push(paint) }
  }

  Board { grid: copy grid, paints, order }
}

// The groups that were wished for come first, and in that order.
pub spec fn follows(order: [Paint], wished: [Paint]) -> Bool {
  every later in 0..order.size {
    every earlier in 0..later {
      if wished.find(order[later]) is some(second) {
        wished.find(order[earlier]) is some(first) and first < second
      }
    }
  }
}

spec fn is_ranked(order: [Paint], grid: Grid, paints: [Paint], wished: [Paint]) -> Bool {
  every later in 0..order.size {
    every earlier in 0..later {
      rank(grid, paints, wished, order[earlier]) < rank(grid, paints, wished, order[later])
    }
  }
}

// Of two groups, the one with the lower rank is scanned first.
spec fn rank(grid: Grid, paints: [Paint], wished: [Paint], paint: Paint) -> Int {
  wished.find(paint) else (wished.size + first_word(grid, paints, paint))
}

spec fn first_word(grid: Grid, paints: [Paint], paint: Paint) -> Int {
  range_list(0, paints.size).find_where(square => grid.has_word(square) and paints[square] == paint)
    else paints.size
}

// Moves these squares' words into one group.
pub fn Board.painted(self, squares: [Int], paint: Paint) -> Board {
  claim result.grid == @grid and follows(result.order, @order)
  claim every square in 0..@paints.size {
    result.paints[square]
      == if squares.has(square) and @grid.has_word(square) { paint } else { @paints[square] }
  }

  paints = List.filled_by(@paints.size, square => {
    if squares.has(square) and @grid.has_word(square) { paint } else { @paints[square] }
  })

  Board(@grid, paints, wished: @order)
}

pub fn Board.reordered(self, order: [Paint]) -> Board {
  claim result.grid == @grid and result.paints == @paints and follows(result.order, order)

  Board(@grid, @paints, wished: order)
}

// Where a group comes in the scan, counting from 1. A new one would come last.
pub fn Board.turn_of(self, paint: Paint) -> Int {
  claim if @order.has(paint) { @order[result - 1] == paint } else { result == @order.size + 1 }

  (@order.find(paint) else @order.size) + 1
}

// A color for a new group, if there's one left.
pub fn Board.spare_paint(self) -> Paint? { Paint.all.first_where(paint => not @order.has(paint)) }
