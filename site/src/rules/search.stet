// There are two searches for a better grouping, and this is what they have in common. Neither is
// trusted, since an Offer checks what it finds.
//
// A board with no stars or locks gets the plain search, which tries out orders just as it tries out
// colors. Stars and locks, which together are a board's protection, rule out most orders, so trying
// them out would seldom find one that's allowed. The protected search works out the best order for
// each coloring instead. That takes longer, and it leads to other suggestions, so neither search
// can stand in for the other.
import ./goal { Goal }
import ./scoring { Score }
import ./sketch { Sketch }

pub trait Search {
  goal(self) -> read Goal
  score(self, sketch: Sketch) -> Score

  // The sketch in the order that it was scored in.
  as_scored(self, sketch: Sketch) -> Sketch

  // The best sketch that it finds by repainting up to `count` words.
  repaint_a_few(self, count: Int) -> Sketch

  // A search may overrun on its way to something better, at this price.
  price_of_overrun(self) -> F64

  // After this many tries that overrun, annealing goes back to the last sketch that didn't.
  longest_stray(self) -> Int?
}

// A score as one number, by which sketches that overrun can compete with those that don't.
pub fn energy<S: Search>(search: S, score: Score) -> F64 {
  score.cost + search.price_of_overrun() * F64(score.overrun)
}
