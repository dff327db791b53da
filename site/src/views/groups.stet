// The groups in the order that they're scanned. Each is also a brush.
import icons { Icon }
import extra/sortable { Sortable }
import ../plan
import ../rules/board { Paint }
import ../rules/patterns { Pattern }

pub view Groups(edit brush: Paint) {
  live is_new = not plan.board.order.has(@brush)

  fn reorder(move: sortable.Move<Paint>) {
    var order = copy plan.board.order
    move.apply(edit order, paint => paint)
    plan.reorder(order)
  }

  <div class="groups">
    <Sortable
      items={plan.board.order}
      id={paint => paint}
      name={paint => "{paint.label}"}
      label="Groups, in the order they’re scanned"
      flow={:across}
      on.move={reorder(value)}
    >
      view row(paint) {
        <Brush paint={paint} is_held={paint == @brush} on.click={@brush = paint}/>
      }
    </Sortable>
    <p class="hint" role="status">
      if @is_new {
        "Paint a word to start the {@brush.name} group."
      } else {
        "Click or drag over words to paint them {@brush.name}. Drag a group to change its turn."
      }
    </p>
    <div class="row">
      <button
        class="small"
        aria-pressed={@is_new}
        disabled={plan.board.spare_paint() is none}
        on.click={if plan.board.spare_paint() is some(spare) { @brush = spare }}
      >
        <Icon name={icons.plus}/>
        "New group"
      </button>
      <div class="row">
        <span class="muted">"Start from"</span>
        for pattern in Pattern.all {
          <button class="small ghost" on.click={plan.use_pattern(pattern)}>{pattern.label}</button>
        }
      </div>
    </div>
  </div>
}

view Brush(paint: Paint, is_held: Bool, on.click) {
  <button
    class="brush plain"
    data-paint={paint}
    aria-label="Paint with {paint.name}"
    aria-pressed={is_held}
    on.click={on.click()}
  >
    <span class="turn">{plan.board.turn_of(paint)}</span>
    <span>{paint.label}</span>
  </button>
}
