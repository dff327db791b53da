// Repaints a whole board by simulated annealing: it makes random changes, and grows less and less
// willing to keep a bad one. The seed is fixed, so a plan always gets the same suggestions.
import random { Rng }
import ./goal { Goal }
import ./search { Search, energy }
import ./sketch { Sketch, paint_count }

const tries_per_word = 600

// The page can't answer while this runs, so a large board gets fewer tries for each word.
const most_tries = 30_000

const first_temperature = 0.25
const last_temperature = 0.002

// If it `stays_joined`, a group that starts in one piece stays in one piece.
pub fn anneal<S: Search>(search: S, start: Sketch, stays_joined: Bool = false) -> Sketch {
  goal = search.goal()
  if goal.free_words.is_empty() { return start }
  tries = min(tries_per_word * goal.words.size, most_tries)
  cooling = (last_temperature / first_temperature).pow(1.0 / F64(tries))
  var rng = random.new(1), temperature = first_temperature
  var current = start, current_score = search.score(start)
  var best = start, best_score = current_score
  var last_allowed = copy start, strayed = 0
  for _ in 0..tries {
    if search.longest_stray() is some(longest_stray) and best_score.overrun == 0 {
      if current_score.overrun == 0 { (last_allowed, strayed) = (current, 0) } else { strayed += 1 }
      if strayed > longest_stray {
        (current, current_score) = (last_allowed, search.score(last_allowed))
      }
    }

    temperature *= cooling
    next = random_change(goal, current, stays_joined, edit rng) else continue
    score = search.score(next)
    gain = energy(search, current_score) - energy(search, score)
    if not rng.chance((gain / temperature).exp()) { continue }
    if score.beats(best_score) { (best, best_score) = (next, score) }
    (current, current_score) = (next, score)
  }

  best
}

fn random_change(goal: Goal, sketch: Sketch, stays_joined: Bool, edit rng: Rng) -> Sketch? {
  square = goal.free_words[rng.below(goal.free_words.size)]
  was = sketch.paints[square]
  var next = sketch
  if rng.chance(0.15) {
    next.give_turn(was, rng.below(paint_count))
    return next
  }

  paint = goal.free_paints[rng.below(goal.free_paints.size)]
  if paint == was { return none }
  next.paints[square] = paint
  if not goal.words.any(word => sketch.paints[word] == paint) {
    next.give_turn(paint, rng.below(paint_count))
  } else if stays_joined {
    if not goal.neighbors.of[square].any(neighbor => sketch.paints[neighbor] == paint) {
      return none
    }
  }

  if stays_joined and not goal.neighbors.are_joined(goal.words, next.paints, was) { return none }

  next
}

// Annealing leaves the colors shuffled. This swaps them about for as long as that gives more
// words their old color back, which changes nothing about the scan.
pub fn with_familiar_colors<S: Search>(search: S, start: Sketch) -> Sketch {
  goal = search.goal()
  var best = start
  loop {
    before = copy best
    for at, one in goal.free_paints {
      for other in goal.free_paints[..at] {
        next = swapped(best, one, other)
        if search.score(next).beats(search.score(best)) { best = next }
      }
    }

    if best == before { return best }
  }
}

fn swapped(sketch: Sketch, one: Int, other: Int) -> Sketch {
  var partner = List.filled_by(paint_count, paint => Int(paint))
  partner.swap(one, other)
  Sketch {
    paints: sketch.paints.map(paint => partner[paint]),
    order: sketch.order.map(paint => partner[paint]),
  }
}
