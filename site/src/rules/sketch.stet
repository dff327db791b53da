// A regrouping in the making, and a quick estimate of how good it is. The search scores thousands
// of these, so they're plain numbers. Nothing here is trusted, since an Offer checks the result.
import ./board { Board, Paint }
import ./layout { Layout }
import ./limits { Census, Limits }
import ./patches { Neighbors }
import ./phrases { Phrase }
import ./steps { Pace, Passes }

pub const paint_count = 12

expect Paint.all.size == paint_count

// The words that are in no phrase still get used now and then.
const unlisted_share = 0.04

// A word has to save this much before it's worth a new color for the child to learn.
const price_of_repainting = 0.01

// Each border between two colors makes the highlight a little harder to follow.
const price_of_a_border = 0.012

// The first paints are the easiest to tell apart, so they win a tie.
const price_of_a_later_paint = 0.00001

// A paint is its position in `Paint.all`. `order` has every paint, even those with no words.
pub data Sketch { paints: List<Int>, order: List<Int> }

pub fn Sketch.of(board: Board) -> Sketch {
  order = board.order + Paint.all.filter(paint => not board.order.has(paint))
  Sketch { paints: board.paints.map(paint => Int(paint)), order: order.map(paint => Int(paint)) }
}

pub fn Sketch.board(self, original: Board) -> Board {
  order = @order.map(paint => Paint.all[paint])
  Board(original.grid, @paints.map(paint => Paint.all[paint]), wished: order)
    .protecting(original.stars, original.locks)
}

pub fn Sketch.give_turn(edit self, paint: Int, turn: Int) {
  @order.retain(other => other != paint)
  @order.insert(turn, paint)
}

// `shares` has each square's part of all the words that are said. Only the `free_words` may be
// repainted, and only with the `free_paints`. `limits` is none if there are no stars or locks.
pub data Goal {
  original: Sketch,
  words: List<Int>,
  neighbors: Neighbors,
  shares: List<F64>,
  miss_rate: F64,
  passes: Passes,
  longest_wait: Int,
  free_words: List<Int>,
  free_paints: List<Int>,
  limits: Limits?,
}

pub fn Goal.new(board: Board, phrases: [Phrase], pace: Pace) -> Goal {
  words = board.grid.filled()
  var uses = List.filled(board.paints.size, 0.0)
  for phrase in phrases {
    for square in phrase.squares() { uses[square] += F64(phrase.times) }
  }

  total = max(uses.sum(), 1.0)
  Goal {
    original: Sketch.of(board),
    words,
    neighbors: Neighbors(board.grid),
    shares: uses.map(used => used / total + unlisted_share / F64(words.size)),
    miss_rate: F64(pace.misses_in_ten) / 10.0,
    passes: pace.passes,
    longest_wait: Layout(board).longest_wait(),
    free_words: words.filter(square => not board.locks.has(board.paints[square])),
    free_paints: Paint.all.filter(paint => not board.locks.has(paint)).map(paint => Int(paint)),
    limits: if board.is_protected() { Limits(board, pace) } else { none },
  }
}

// `cost` is about the steps that an average word takes, with its waits counted twice since they
// have to fall. `overrun` is how far the groups reach past the waits that are allowed.
pub data Score { cost: F64, overrun: Int }

pub fn Score.beats(self, other: Score) -> Bool {
  @overrun < other.overrun or (@overrun == other.overrun and @cost < other.cost - 1e-9)
}

pub fn Goal.score(self, sketch: Sketch) -> Score {
  if @limits is some(limits) { return @score_within(limits, sketch) }
  var sizes = [0; paint_count], shares = [0.0; paint_count], cost = 0.0
  for square in @words {
    paint = sketch.paints[square]
    cost += 2.0 * @shares[square] * F64(sizes[paint])
    cost += @cost_to_learn(sketch, square)
    sizes[paint] += 1
    shares[paint] += @shares[square]
  }

  group_count = sizes.count(size => size > 0)
  var turn = 0, overrun = 0
  for paint in sketch.order {
    if sizes[paint] == 0 { continue }
    cost += shares[paint] * @cost_of_group(turn, group_count, sizes[paint])
    overrun += max(turn + sizes[paint] - 1 - @longest_wait, 0)
    turn += 1
  }

  Score { cost, overrun }
}

// A sketch is scored in the best order that the limits allow, whatever its own is.
fn Goal.score_within(self, limits: Limits, sketch: Sketch) -> Score {
  census = @census(sketch)
  turns = limits.best_turns(sketch.paints, census, @original.order)
  var cost = 0.0
  for square in @words {
    cost += 2.0 * @shares[square] * F64(census.places[square]) + @cost_to_learn(sketch, square)
  }

  for turn, paint in turns.order {
    cost += census.shares[paint] * @cost_of_group(turn, turns.order.size, census.sizes[paint])
  }

  Score { cost, overrun: turns.overrun }
}

// The sketch in the order that it was scored in.
pub fn Goal.as_scored(self, sketch: Sketch) -> Sketch {
  limits = @limits else return sketch
  order = limits.best_turns(sketch.paints, @census(sketch), @original.order).order
  Sketch { ..sketch, order: order + sketch.order.filter(paint => not order.has(paint)) }
}

fn Goal.census(self, sketch: Sketch) -> Census {
  var sizes = [0; paint_count], shares = [0.0; paint_count]
  var places = List.filled(sketch.paints.size, 0)
  for square in @words {
    paint = sketch.paints[square]
    places[square] = sizes[paint]
    sizes[paint] += 1
    shares[paint] += @shares[square]
  }

  Census { sizes, shares, places }
}

fn Goal.cost_to_learn(self, sketch: Sketch, square: Int) -> F64 {
  paint = sketch.paints[square]
  var cost = 0.0
  if paint != @original.paints[square] {
    cost += price_of_repainting + price_of_a_later_paint * F64(paint)
  }

  for neighbor in @neighbors.of[square] {
    if neighbor > square and sketch.paints[neighbor] != paint { cost += price_of_a_border }
  }

  cost
}

// What every word in a group costs, before the waits inside the group.
fn Goal.cost_of_group(self, turn: Int, group_count: Int, size: Int) -> F64 {
  reaching = 2.0 * F64(turn) + 0.5 + @miss_rate * F64(group_count)
  missed_word = if @passes == :twice { F64(size) } else { F64(size + turn) + 0.5 }
  if size == 1 { reaching } else { reaching + 0.5 + @miss_rate * missed_word }
}
