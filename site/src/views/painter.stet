// The board as something to paint on, with a mouse, a finger or the keys.
import ../plan
import ../rules/board { Paint }
import ../wording
import ./board_view { BoardView, Face }

// The squares that one pointer has crossed since it went down, and where it is now.
data Stroke { pointer: Int, squares: List<Int>, x: F64, y: F64 }

// A stroke is shown as it's made, and saved as one change when it ends. While the parent
// `is_starring`, it stars or unstars its words in place of painting them.
pub view Painter(brush: Paint, is_starring: Bool) {
  var stroke: Stroke? = none
  var focused = 0
  live shown = match @stroke {
    some(stroke) if is_starring => plan.board.with_stars(stroke.squares, adds_stars(stroke.squares))
    some(stroke) => plan.board.painted(stroke.squares, brush)
    none => plan.board
  }

  live tab_stop = if plan.grid.has_word(@focused) { @focused } else { plan.grid.filled()[0] }

  fn begin(event: PointerEvent) {
    if event.button != 0 or @stroke is not none { return }
    @stroke = Stroke { pointer: event.id, squares: [], x: event.x, y: event.y }
    follow(event)
  }

  fn follow(event: PointerEvent) {
    if edit @stroke is some(stroke) and stroke.pointer == event.id { stroke.extend(event) }
  }

  fn finish(event: PointerEvent) {
    if @stroke?.pointer != event.id { return }
    if @stroke.take() is some(stroke) { apply(stroke.squares) }
  }

  fn apply(squares: [Int]) {
    if is_starring {
      plan.set_urgent(squares, adds_stars(squares))
    } else {
      plan.paint(squares, brush)
    }
  }

  fn move_focus(event: KeyEvent) {
    (down, across) = arrow_direction(event.key) else return
    event.prevent_default()
    if plan.grid.next_word(@tab_stop, down, across) is some(square) {
      Window.focus("square-{square}")
    }
  }

  <BoardView
    board={@shown}
    role="group"
    aria-label={if is_starring { "Words to star" } else { "Words to paint" }}
    class={if is_starring { "starring" } else { "painting" }}
    on.pointerdown={begin(event)}
    on.pointermove={follow(event)}
    on.pointerup={finish(event)}
    on.pointercancel={@stroke = none}
    // A context menu swallows the release, which would leave the brush down.
    on.contextmenu={@stroke = none}
    on.keydown={if event.key == "Escape" { @stroke = none } else { move_focus(event) }}
  >
    view tile(square) {
      if plan.grid.has_word(square) {
        word = plan.grid.word(square)
        waits = wording.waits(plan.layout.route(square).steps().waits)
        is_urgent = plan.board.stars.has(square)
        urgency = if is_urgent { ", urgent" } else { "" }
        <button
          class="tile plain"
          id="square-{square}"
          tabindex={if square == @tab_stop { 0 } else { -1 }}
          aria-label="{word.text}, {plan.board.paints[square].label} group, {waits}{urgency}"
          aria-pressed={if is_starring { some(is_urgent) } else { none }}
          on.focus={@focused = square}
          // A click that came from a key or a screen reader has had no stroke.
          on.click={if event.click_count == 0 { apply([square]) }}
        >
          <Face word={word}/>
          <small class="cost">{waits}</small>
        </button>
      }
    }
  </BoardView>
}

// A stroke stars all of its words, unless the first has a star already.
fn adds_stars(squares: [Int]) -> Bool {
  first = squares.first_where(square => plan.grid.has_word(square)) else return true
  not plan.board.stars.has(first)
}

// A quick hand jumps over squares between two events, so this looks at points along the way.
fn Stroke.extend(edit self, event: PointerEvent) {
  samples = 24
  for i in 1..=samples {
    along = F64(i) / F64(samples)
    across = (@x + (event.x - @x) * along) / event.width
    down = (@y + (event.y - @y) * along) / event.height
    if square_at(across, down) is some(square) and not @squares.has(square) {
      @squares.push(square)
    }
  }

  (@x, @y) = (event.x, event.y)
}

// The point is given as fractions of the board's width and height.
fn square_at(across: F64, down: F64) -> Int? {
  row = try (down * F64(plan.grid.rows())).floor().to_int()
  column = try (across * F64(plan.grid.columns)).floor().to_int()
  plan.grid.step_from(0, row, column)
}

table arrow_direction(key: Str) -> (Int, Int)? {
  "ArrowUp"    => (-1, 0)
  "ArrowDown"  => (1, 0)
  "ArrowLeft"  => (0, -1)
  "ArrowRight" => (0, 1)
  else         => none
}
