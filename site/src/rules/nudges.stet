// Small improvements to a grouping, found by trying every change of their kind.
import ./goal { Goal }
import ./search { Search, energy }
import ./sketch { Sketch, paint_count }

// The more words there are to try, the fewer leads are followed.
const words_times_leads = 480

// Moves one group at a time to a better turn, until none can be.
pub fn improve_order<S: Search>(search: S, start: Sketch) -> Sketch {
  var best = start
  loop {
    next = best_of(search, best, best.order.flat_map(paint => at_every_turn(best, paint)))
    if next == best { return best }
    best = next
  }
}

// Repaints the one word that helps most, if any does. It may get a new group of its own.
pub fn improve_one_word<S: Search>(search: S, start: Sketch) -> Sketch {
  goal = search.goal()
  used = start.order.filter(paint => goal.words.any(square => start.paints[square] == paint))
  spare = start.order.first_where(paint => not used.has(paint))
  var best = copy start
  for square in goal.words {
    best = best_of(search, best, used.map(paint => repainted(start, square, paint)))
    if spare is some(paint) {
      best = best_of(search, best, at_every_turn(repainted(start, square, paint), paint))
    }
  }

  best
}

// Within stars and locks, one repainted word may only be allowed once another has made room for it.
// So this follows several leads at a time, even those that overrun, for up to `count` words.
pub fn improve_words_together<S: Search>(search: S, count: Int) -> Sketch {
  goal = search.goal()
  var best = goal.original, best_score = search.score(best)
  var leads: List<Sketch> = [goal.original]
  for _ in 0..count {
    var ranked = List<(F64, Sketch)>()
    for lead in leads {
      for next in with_one_repainted(goal, lead) {
        score = search.score(next)
        if score.beats(best_score) { (best, best_score) = (next, score) }
        ranked.push((energy(search, score), next))
      }
    }

    ranked.sort_with((one, other) => one.0 < other.0)
    leads = [best]
    for (_, next) in ranked {
      if leads.size * goal.free_words.size >= words_times_leads { break }
      if not leads.has(next) { leads.push(next) }
    }
  }

  best
}

fn with_one_repainted(goal: Goal, start: Sketch) -> List<Sketch> {
  var paints =
    goal.free_paints.filter(paint => goal.words.any(square => start.paints[square] == paint))
  if goal.free_paints.first_where(paint => not paints.has(paint)) is some(spare) {
    paints.push(spare)
  }

  goal.free_words.flat_map(square => {
    paints
      .filter(paint => paint != start.paints[square])
      .map(paint => repainted(start, square, paint))
  })
}

// The `holder` wins a tie, so that nothing changes without a reason.
fn best_of<S: Search>(search: S, holder: Sketch, rivals: [Sketch]) -> Sketch {
  var best = holder, best_score = search.score(holder)
  for rival in rivals {
    score = search.score(rival)
    if score.beats(best_score) { (best, best_score) = (rival, score) }
  }

  best
}

fn repainted(sketch: Sketch, square: Int, paint: Int) -> Sketch {
  var changed = copy sketch
  changed.paints[square] = paint
  changed
}

fn at_every_turn(sketch: Sketch, paint: Int) -> List<Sketch> {
  List.filled_by(paint_count, turn => {
    var changed = sketch
    changed.give_turn(paint, turn)
    changed
  })
}
