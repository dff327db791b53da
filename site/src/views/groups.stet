// The groups in the order that they're scanned. Each is also a brush.
import icons { Icon }
import extra/sortable { Sortable }
import ../plan
import ../rules/board { Paint }
import ../rules/patterns { Pattern }

pub view Groups(edit brush: Paint, edit is_starring: Bool) {
  live is_new = not @is_starring and not plan.board.order.has(@brush)

  fn pick_up(paint: Paint) { (@brush, @is_starring) = (paint, false) }

  fn reorder(move: sortable.Move<Paint>) {
    var order = copy plan.board.order
    move.apply(edit order, paint => paint)
    plan.reorder(order)
  }

  <div class="groups">
    <Sortable
      items={plan.board.order}
      id={paint => paint}
      name={paint => "{paint.label}"}
      label="Groups, in the order they’re scanned"
      flow={:across}
      on.move={reorder(value)}
    >
      view row(paint) {
        <Brush
          paint={paint}
          is_held={paint == @brush and not @is_starring}
          on.click={pick_up(paint)}
        />
        <Lock paint={paint}/>
      }
    </Sortable>
    <p class="hint" role="status">
      if @is_starring {
        "Click or drag over words to star them as urgent, or to unstar them. No suggestion will "
        "make an urgent word slower."
      } else if @is_new {
        "Paint a word to start the {@brush.name} group."
      } else {
        "Click or drag over words to paint them {@brush.name}. Drag a group to change its turn, "
        "or lock it so that no suggestion changes it."
      }
    </p>
    <div class="row">
      <button
        class="small"
        aria-pressed={@is_new}
        disabled={plan.board.spare_paint() is none}
        on.click={if plan.board.spare_paint() is some(spare) { pick_up(spare) }}
      >
        <Icon name={icons.plus}/>
        "New group"
      </button>
      <button
        class="small star-brush"
        aria-pressed={@is_starring}
        on.click={@is_starring = not @is_starring}
      >
        <Icon name={icons.star}/>
        "Star urgent words"
      </button>
      <div class="row">
        <span class="muted">"Start from"</span>
        for pattern in Pattern.all {
          <button class="small ghost" on.click={plan.use_pattern(pattern)}>{pattern.label}</button>
        }
      </div>
    </div>
  </div>
}

view Brush(paint: Paint, is_held: Bool, on.click) {
  <button
    class="brush plain"
    data-paint={paint}
    aria-label="Paint with {paint.name}"
    aria-pressed={is_held}
    on.click={on.click()}
  >
    <span class="turn">{plan.board.turn_of(paint)}</span>
    <span>{paint.label}</span>
  </button>
}

view Lock(paint: Paint) {
  is_locked = plan.board.locks.has(paint)

  <button
    class="lock plain"
    aria-label="Lock {paint.name}"
    aria-pressed={is_locked}
    title={if is_locked { "Locked" } else { "Not locked" }}
    on.click={plan.set_locked(paint, not is_locked)}
  >
    <Icon name={if is_locked { icons.lock } else { icons.lock_open }}/>
  </button>
}
