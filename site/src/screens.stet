// Which of the page's screens is showing.
import ./practice

pub table Screen | label: Str {
  planning       | "Plan"
  trying         | "Try it"
  printing       | "Print"
}

pub var current = Screen.planning

pub fn show(screen: Screen) {
  if screen == @current { return }
  practice.stop()
  @current = screen
}

pub fn try_phrase(index: Int) {
  practice.choose(index)
  show(:trying)

  // The page is still scrolled to where the phrase was on Plan. The next scroll goes no further
  // than it must, so starting from the top keeps the screens' tabs in sight too, if there's room.
  Window.scroll("html", 0, 0)
  bring_the_scan_into_sight()
}

// Each of these scrolls no further than it must, so if they don't all fit, the later ones win.
pub fn bring_the_scan_into_sight() {
  Window.focus("switch")
  for id in ["switch", "scanning-board", "message"] { Window.scroll_into_view(id) }
}
