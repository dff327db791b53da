// Which of the page's screens is showing.
import ./practice

pub table Screen | label: Str {
  planning       | "Plan"
  trying         | "Try it"
  printing       | "Print"
}

pub var current = Screen.planning

pub fn show(screen: Screen) {
  if screen == @current { return }
  practice.stop()
  @current = screen
}

pub fn try_phrase(index: Int) {
  practice.choose(index)
  show(:trying)
  Window.focus("switch")
}
