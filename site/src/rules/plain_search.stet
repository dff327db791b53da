// The search for a board that has no stars or locks. It scores a sketch in the sketch's own order.
import ./goal { Goal }
import ./nudges { improve_one_word, improve_order }
import ./scoring { Score, cost_of_a_wait, cost_of_group, cost_to_learn }
import ./search { Search }
import ./sketch { Sketch, paint_count }

pub data PlainSearch { goal: Goal }

pub PlainSearch is Search {
  fn goal(self) -> read Goal { @goal }

  fn score(self, sketch: Sketch) -> Score {
    var sizes = [0; paint_count], shares = [0.0; paint_count], cost = 0.0
    for square in @goal.words {
      paint = sketch.paints[square]
      cost += cost_of_a_wait * @goal.shares[square] * F64(sizes[paint])
      cost += cost_to_learn(@goal, sketch, square)
      sizes[paint] += 1
      shares[paint] += @goal.shares[square]
    }

    group_count = sizes.count(size => size > 0)
    var turn = 0, overrun = 0
    for paint in sketch.order {
      if sizes[paint] == 0 { continue }
      cost += shares[paint] * cost_of_group(turn, group_count, sizes[paint], @goal.pace)
      overrun += max(turn + sizes[paint] - 1 - @goal.longest_wait, 0)
      turn += 1
    }

    Score { cost, overrun }
  }

  fn as_scored(self, sketch: Sketch) -> Sketch { sketch }

  fn repaint_a_few(self, count: Int) -> Sketch {
    var sketch = improve_order(self, @goal.original)
    for _ in 0..count { sketch = improve_order(self, improve_one_word(self, sketch)) }

    sketch
  }

  fn price_of_overrun(self) -> F64 { 0.3 }

  fn longest_stray(self) -> Int? { none }
}
