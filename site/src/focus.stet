// Whether the parent moved the focus on purpose, or a click only left it on its control.

// It's `leaving_by_tab` from when Tab goes down after a click until the focus really moves.
type Focus = by_keys | by_pointer | leaving_by_tab

var focus = Focus.by_keys

pub live is_left_by_a_click = @focus != :by_keys

pub fn pointer_down() { @focus = :by_pointer }

pub fn key_down(event: KeyEvent) {
  if @focus == :by_keys { return }

  // With Ctrl, Tab leaves the page, and the focus comes back to where it was.
  @focus = if event.key == "Tab" and not event.ctrl { :leaving_by_tab } else { :by_pointer }
}

pub fn moved() {
  if @focus == :leaving_by_tab { @focus = :by_keys }
}

pub fn key_up() {
  if @focus == :leaving_by_tab { @focus = :by_pointer }
}
