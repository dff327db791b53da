// Small improvements to a grouping, found by trying every change of their kind.
import ./sketch { Goal, Sketch, paint_count }

// Moves one group at a time to a better turn, until none can be.
pub fn improve_order(goal: Goal, start: Sketch) -> Sketch {
  var best = start
  loop {
    next = best_of(goal, best, best.order.flat_map(paint => at_every_turn(best, paint)))
    if next == best { return best }
    best = next
  }
}

// Repaints the one word that helps most, if any does. It may get a new group of its own.
pub fn improve_one_word(goal: Goal, start: Sketch) -> Sketch {
  used = start.order.filter(paint => goal.words.any(square => start.paints[square] == paint))
  spare = start.order.first_where(paint => not used.has(paint))
  var best = copy start
  for square in goal.words {
    best = best_of(goal, best, used.map(paint => repainted(start, square, paint)))
    if spare is some(paint) {
      best = best_of(goal, best, at_every_turn(repainted(start, square, paint), paint))
    }
  }

  best
}

// The `holder` wins a tie, so that nothing changes without a reason.
fn best_of(goal: Goal, holder: Sketch, rivals: [Sketch]) -> Sketch {
  var best = holder, best_score = goal.score(holder)
  for rival in rivals {
    score = goal.score(rival)
    if score.beats(best_score) { (best, best_score) = (rival, score) }
  }

  best
}

fn repainted(sketch: Sketch, square: Int, paint: Int) -> Sketch {
  var changed = copy sketch
  changed.paints[square] = paint
  changed
}

fn at_every_turn(sketch: Sketch, paint: Int) -> List<Sketch> {
  List.filled_by(paint_count, turn => {
    var changed = sketch
    changed.give_turn(paint, turn)
    changed
  })
}
