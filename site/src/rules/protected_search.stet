// The search for a board that has stars or locks. Once the words are painted, all that those leave
// to decide is each group's turn, so the best order is worked out and needn't be searched for.
import ./board { Board }
import ./goal { Goal }
import ./layout { Layout }
import ./nudges { improve_words_together }
import ./scoring { Score, cost_of_a_wait, cost_of_group, cost_to_learn, misses_out_of }
import ./search { Search }
import ./sketch { Sketch, paint_count }
import ./steps { Pace }

// These are in half steps.
const wait_time = 2
const press_time = 1

// What an urgent word takes now. Its `time` is as `time_for` gives it.
data Urgent { square: Int, waits: Int, time: Int }

// `locked_turns` has an entry for each paint.
pub type ProtectedSearch { goal: Goal, urgent: List<Urgent>, locked_turns: List<Int?> }

pub fn ProtectedSearch.new(take goal: Goal, board: Board) -> ProtectedSearch {
  layout = Layout(board)
  urgent = board.stars.map(square => {
    route = layout.route(square)
    time = time_for(route.group, route.group_count, route.place, route.group_size, goal.pace)
    Urgent { square, waits: route.steps().waits, time }
  })

  var locked_turns = List<Int?>.filled(paint_count, none)
  for paint in board.locks { locked_turns[Int(paint)] = board.turn_of(paint) - 1 }

  ProtectedSearch { goal, urgent, locked_turns }
}

pub ProtectedSearch is Search {
  fn goal(self) -> read Goal { @goal }

  // A sketch is scored in the best order that the protection allows, whatever its own is.
  fn score(self, sketch: Sketch) -> Score {
    census = Census.of(sketch, @goal)
    turns = @best_turns(sketch.paints, census)
    var cost = 0.0
    for square in @goal.words {
      cost += cost_of_a_wait * @goal.shares[square] * F64(census.places[square])
        + cost_to_learn(@goal, sketch, square)
    }

    for turn, paint in turns.order {
      cost += census.shares[paint]
        * cost_of_group(turn, turns.order.size, census.sizes[paint], @goal.pace)
    }

    Score { cost, overrun: turns.overrun }
  }

  fn as_scored(self, sketch: Sketch) -> Sketch {
    order = @best_turns(sketch.paints, Census.of(sketch, @goal)).order
    Sketch { ..sketch, order: order + sketch.order.filter(paint => not order.has(paint)) }
  }

  fn repaint_a_few(self, count: Int) -> Sketch { improve_words_together(self, count) }

  // There's more to be gained by breaking the protection, so this search might never come back by
  // itself. It pays more than the plain one does, and may only stray so long.
  fn price_of_overrun(self) -> F64 { 1.0 }

  fn longest_stray(self) -> Int? { 200 }
}

// The half steps that it takes to say a word ten times, with its misses. That's a whole number, so
// two times compare exactly.
fn time_for(turn: Int, group_count: Int, place: Int, size: Int, pace: Pace) -> Int {
  opening = wait_time * turn + press_time
  var planned = opening, if_missed = wait_time * group_count
  if size > 1 {
    planned += wait_time * place + press_time
    if_missed += wait_time * size
    if pace.passes == :once { if_missed += opening }
  }

  misses_out_of * planned + pace.misses_in_ten * if_missed
}

// The size of each paint's group, its part of all that's said, and each square's place in its
// group.
data Census { sizes: [Int; paint_count], shares: [F64; paint_count], places: List<Int> }

fn Census.of(sketch: Sketch, goal: Goal) -> Census {
  var sizes = [0; paint_count], shares = [0.0; paint_count]
  var places = List.filled(sketch.paints.size, 0)
  for square in goal.words {
    paint = sketch.paints[square]
    places[square] = sizes[paint]
    sizes[paint] += 1
    shares[paint] += goal.shares[square]
  }

  Census { sizes, shares, places }
}

// The last turn that each group can have without a word waiting too long.
fn ProtectedSearch.last_turns(
  self,
  paints: [Int],
  census: Census,
  group_count: Int,
) -> [Int; paint_count] {
  var last_turns = [0; paint_count]
  for paint, size in census.sizes { last_turns[paint] = @goal.longest_wait - (size - 1) }

  for word in @urgent {
    paint = paints[word.square]
    (place, size) = (census.places[word.square], census.sizes[paint])
    at_first = time_for(0, group_count, place, size, @goal.pace)
    per_turn = time_for(1, group_count, place, size, @goal.pace) - at_first
    last_turn = min(word.waits - place, (word.time - at_first).floor_div(per_turn))
    last_turns[paint] = min(last_turns[paint], last_turn)
  }

  last_turns
}

// `overrun` is how many turns late the groups are, if no order keeps the protection.
data Turns { order: List<Int>, overrun: Int }

// Fills the turns from the last, each with the least used group that can wait so long. Groups that
// tie stay in their original order.
fn ProtectedSearch.best_turns(self, paints: [Int], census: Census) -> Turns {
  var waiting = @goal.original.order.filter(paint => census.sizes[paint] > 0)
  group_count = waiting.size
  last_turns = @last_turns(paints, census, group_count)
  var order = List.filled(group_count, -1), overrun = 0
  for paint, locked_turn in @locked_turns {
    turn = locked_turn else continue
    if turn >= group_count {
      overrun += turn + 1 - group_count
    } else {
      order[turn] = paint
      waiting.retain(other => other != paint)
    }
  }

  for turn in reverse 0..group_count {
    if order[turn] < 0 {
      var chosen = 0, least_late = Int.max_value(), least_weight = 0.0
      for at, paint in waiting {
        (late, weight) = (max(turn - last_turns[paint], 0), @cost_of_a_turn(census, paint))
        if late < least_late or (late == least_late and weight < least_weight + 1e-9) {
          (chosen, least_late, least_weight) = (at, late, weight)
        }
      }

      order[turn] = waiting.remove(chosen)
    }

    overrun += max(turn - last_turns[order[turn]], 0)
  }

  Turns { order, overrun }
}

// What it costs to put a group one turn later, over ten sayings. That also adds a step to each
// missed word, unless it's alone in its group or gets a second pass.
fn ProtectedSearch.cost_of_a_turn(self, census: Census, paint: Int) -> F64 {
  starts_over = census.sizes[paint] != 1 and @goal.pace.passes == :once
  misses = if starts_over { @goal.pace.misses_in_ten } else { 0 }
  census.shares[paint] * (F64(misses_out_of) * cost_of_a_wait + F64(misses))
}
