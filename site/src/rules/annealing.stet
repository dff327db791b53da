// Repaints a whole board by simulated annealing: it makes random changes, and grows less and less
// willing to keep a bad one. The seed is fixed, so a plan always gets the same suggestions.
import random { Rng }
import ./sketch { Goal, Score, Sketch, paint_count }

const tries_per_word = 600

// The page can't answer while this runs, so a large board gets fewer tries for each word.
const most_tries = 30_000

const first_temperature = 0.25
const last_temperature = 0.002

// The search may overrun the longest wait on its way to something better, at this price.
const price_of_overrun = 0.3

// There's more to be gained by breaking stars and locks, so the search might never come back by
// itself. It pays more, and after so many tries it's taken back to the last sketch that kept them.
const price_of_overrunning_limits = 1.0
const longest_stray = 200

// If it `stays_joined`, a group that starts in one piece stays in one piece.
pub fn anneal(goal: Goal, start: Sketch, stays_joined: Bool = false) -> Sketch {
  if goal.free_words.is_empty() { return start }
  tries = min(tries_per_word * goal.words.size, most_tries)
  cooling = (last_temperature / first_temperature).pow(1.0 / F64(tries))
  var rng = random.new(1), temperature = first_temperature
  var current = start, current_score = goal.score(start)
  var best = start, best_score = current_score
  var last_safe = copy start, strayed = 0
  for _ in 0..tries {
    if goal.limits is not none and best_score.overrun == 0 {
      if current_score.overrun == 0 { (last_safe, strayed) = (current, 0) } else { strayed += 1 }
      if strayed > longest_stray {
        (current, current_score) = (last_safe, goal.score(last_safe))
      }
    }

    temperature *= cooling
    next = random_change(goal, current, stays_joined, edit rng) else continue
    score = goal.score(next)
    gain = energy(goal, current_score) - energy(goal, score)
    if not rng.chance((gain / temperature).exp()) { continue }
    if score.beats(best_score) { (best, best_score) = (next, score) }
    (current, current_score) = (next, score)
  }

  best
}

pub fn energy(goal: Goal, score: Score) -> F64 {
  price = if goal.limits is none { price_of_overrun } else { price_of_overrunning_limits }
  score.cost + price * F64(score.overrun)
}

fn random_change(goal: Goal, sketch: Sketch, stays_joined: Bool, edit rng: Rng) -> Sketch? {
  square = goal.free_words[rng.below(goal.free_words.size)]
  was = sketch.paints[square]
  var next = sketch
  if rng.chance(0.15) {
    next.give_turn(was, rng.below(paint_count))
    return next
  }

  paint = goal.free_paints[rng.below(goal.free_paints.size)]
  if paint == was { return none }
  next.paints[square] = paint
  if not goal.words.any(word => sketch.paints[word] == paint) {
    next.give_turn(paint, rng.below(paint_count))
  } else if stays_joined {
    if not goal.neighbors.of[square].any(neighbor => sketch.paints[neighbor] == paint) {
      return none
    }
  }

  if stays_joined and not goal.neighbors.are_joined(goal.words, next.paints, was) { return none }

  next
}

// Annealing leaves the colors shuffled. This swaps them about for as long as that gives more
// words their old color back, which changes nothing about the scan.
pub fn with_familiar_colors(goal: Goal, start: Sketch) -> Sketch {
  var best = start
  loop {
    before = copy best
    for at, one in goal.free_paints {
      for other in goal.free_paints[..at] {
        next = swapped(best, one, other)
        if goal.score(next).beats(goal.score(best)) { best = next }
      }
    }

    if best == before { return best }
  }
}

fn swapped(sketch: Sketch, one: Int, other: Int) -> Sketch {
  var partner = List.filled_by(paint_count, paint => Int(paint))
  partner.swap(one, other)
  Sketch {
    paints: sketch.paints.map(paint => partner[paint]),
    order: sketch.order.map(paint => partner[paint]),
  }
}
