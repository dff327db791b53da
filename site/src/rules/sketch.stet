// A regrouping in the making. A search scores thousands of these, so they're plain numbers.
import ./board { Board, Paint }

pub const paint_count = 12

expect Paint.all.size == paint_count

// A paint is its position in `Paint.all`. `order` has every paint, even those with no words.
pub data Sketch { paints: List<Int>, order: List<Int> }

pub fn Sketch.of(board: Board) -> Sketch {
  order = board.order + Paint.all.filter(paint => not board.order.has(paint))
  Sketch { paints: board.paints.map(paint => Int(paint)), order: order.map(paint => Int(paint)) }
}

pub fn Sketch.board(self, original: Board) -> Board {
  order = @order.map(paint => Paint.all[paint])
  Board(original.grid, @paints.map(paint => Paint.all[paint]), wished: order)
    .protecting(original.stars, original.locks)
}

pub fn Sketch.give_turn(edit self, paint: Int, turn: Int) {
  @order.retain(other => other != paint)
  @order.insert(turn, paint)
}
