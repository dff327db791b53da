// A quick estimate of how good a sketch is. Both searches add theirs up from these costs.
import ./goal { Goal }
import ./sketch { Sketch }
import ./steps { Pace }

// A wait lasts one step, but it's counted twice since the waits have to fall.
pub const cost_of_a_wait = 2.0
const cost_of_a_press = 0.5

// A pace's `misses_in_ten` are out of this many turns.
pub const misses_out_of = 10

// A word has to save this much before it's worth a new color for the child to learn.
const price_of_repainting = 0.01

// Each border between two colors makes the highlight a little harder to follow.
const price_of_a_border = 0.012

// The first paints are the easiest to tell apart, so they win a tie.
const price_of_a_later_paint = 0.00001

// `cost` is about the steps that an average word takes. `overrun` is how far the groups reach past
// the waits that are allowed.
pub data Score { cost: F64, overrun: Int }

pub fn Score.beats(self, other: Score) -> Bool {
  @overrun < other.overrun or (@overrun == other.overrun and @cost < other.cost - 1e-9)
}

pub fn cost_to_learn(goal: Goal, sketch: Sketch, square: Int) -> F64 {
  paint = sketch.paints[square]
  var cost = 0.0
  if paint != goal.original.paints[square] {
    cost += price_of_repainting + price_of_a_later_paint * F64(paint)
  }

  for neighbor in goal.neighbors.of[square] {
    if neighbor > square and sketch.paints[neighbor] != paint { cost += price_of_a_border }
  }

  cost
}

// What every word in a group costs, before the waits inside the group.
pub fn cost_of_group(turn: Int, group_count: Int, size: Int, pace: Pace) -> F64 {
  miss_rate = F64(pace.misses_in_ten) / F64(misses_out_of)
  reaching = cost_of_a_wait * F64(turn) + cost_of_a_press + miss_rate * F64(group_count)
  missed_word = if pace.passes == :twice { F64(size) } else { F64(size + turn) + cost_of_a_press }
  if size == 1 { reaching } else { reaching + cost_of_a_press + miss_rate * missed_word }
}
