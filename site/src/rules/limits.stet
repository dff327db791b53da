// The stars and locks in the search's terms. Once the words are painted, all that they leave to
// decide is each group's turn, so the best order is worked out here and needn't be searched for.
import ./board { Board }
import ./layout { Layout }
import ./sketch { paint_count }
import ./steps { Pace }

// What an urgent word takes now. Its `time` is in twentieths of a step.
data Urgent { square: Int, waits: Int, time: Int }

// `locked_turns` has an entry for each paint.
pub type Limits { urgent: List<Urgent>, locked_turns: List<Int?>, longest_wait: Int, pace: Pace }

pub fn Limits.new(board: Board, pace: Pace) -> Limits {
  layout = Layout(board)
  urgent = board.stars.map(square => {
    route = layout.route(square)
    time = time_for(route.group, route.group_count, route.place, route.group_size, pace)
    Urgent { square, waits: route.steps().waits, time }
  })

  var locked_turns = List<Int?>.filled(paint_count, none)
  for paint in board.locks { locked_turns[Int(paint)] = board.turn_of(paint) - 1 }

  Limits { urgent, locked_turns, longest_wait: layout.longest_wait(), pace }
}

fn time_for(turn: Int, group_count: Int, place: Int, size: Int, pace: Pace) -> Int {
  reaching = 20 * turn + 10 + pace.misses_in_ten * 2 * group_count
  if size == 1 { return reaching }
  missed_word = if pace.passes == :twice { 2 * size } else { 2 * (size + turn) + 1 }
  reaching + 20 * place + 10 + pace.misses_in_ten * missed_word
}

// The size of each paint's group, its part of all that's said, and each square's place in its
// group.
pub data Census { sizes: [Int; paint_count], shares: [F64; paint_count], places: List<Int> }

// The last turn that each group can have without a word waiting too long.
fn Limits.last_turns(self, paints: [Int], census: Census, group_count: Int) -> [Int; paint_count] {
  var last_turns = [0; paint_count]
  for paint, size in census.sizes { last_turns[paint] = @longest_wait - (size - 1) }

  for word in @urgent {
    paint = paints[word.square]
    (place, size) = (census.places[word.square], census.sizes[paint])
    at_first = time_for(0, group_count, place, size, @pace)
    per_turn = time_for(1, group_count, place, size, @pace) - at_first
    last_turn = min(word.waits - place, (word.time - at_first).floor_div(per_turn))
    last_turns[paint] = min(last_turns[paint], last_turn)
  }

  last_turns
}

// `overrun` is how many turns the groups miss their limits by, if no order can keep them.
pub data Turns { order: List<Int>, overrun: Int }

// Fills the turns from the last, each with the least used group that can wait so long. Groups that
// tie stay in their `usual` order.
pub fn Limits.best_turns(self, paints: [Int], census: Census, usual: [Int]) -> Turns {
  var waiting = usual.filter(paint => census.sizes[paint] > 0)
  group_count = waiting.size
  last_turns = @last_turns(paints, census, group_count)
  var order = List.filled(group_count, -1), overrun = 0
  for paint, locked_turn in @locked_turns {
    turn = locked_turn else continue
    if turn >= group_count {
      overrun += turn + 1 - group_count
    } else {
      order[turn] = paint
      waiting.retain(other => other != paint)
    }
  }

  for turn in reverse 0..group_count {
    if order[turn] < 0 {
      var chosen = 0, least_late = Int.max_value(), least_weight = 0.0
      for at, paint in waiting {
        (late, weight) = (max(turn - last_turns[paint], 0), @cost_of_a_turn(census, paint))
        if late < least_late or (late == least_late and weight < least_weight + 1e-9) {
          (chosen, least_late, least_weight) = (at, late, weight)
        }
      }

      order[turn] = waiting.remove(chosen)
    }

    overrun += max(turn - last_turns[order[turn]], 0)
  }

  Turns { order, overrun }
}

// A later turn also adds to a missed word, unless that's alone in its group or gets a second pass.
fn Limits.cost_of_a_turn(self, census: Census, paint: Int) -> F64 {
  starts_over = census.sizes[paint] != 1 and @pace.passes == :once
  census.shares[paint] * F64(if starts_over { 20 + @pace.misses_in_ten } else { 20 })
}
