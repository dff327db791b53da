// What's in sight when a try begins.
import test_tabs { BoundingBox, BrowserTab, css, wait }
import ./page_helpers { is_inside, open_touch_screen }

with test_tabs

// Which of the message, the board and the switch aren't wholly in a window of this size.
fn hidden(tab: BrowserTab, size: (Int, Int)) -> List<Text> {
  window = BoundingBox { x: 0.0, y: -0.5, width: F64(size.0), height: F64(size.1) + 1.0 }
  parts: List<Text> = [".message", ".stage .board", "#switch"]
  parts.filter(part => not is_inside(tab.bounding_box(css(part)), window))
}

fn scroll_to_the_end(tab: BrowserTab) {
  tab.scroll_by(css("main"), 0.0, 5000.0)
  wait(1s)
}

test "on a phone or a tablet, a phrase's Try button and “Watch it” bring the scan into sight" {
  set_time_limit(120s)
  (size, phrase) = each<((Int, Int), Text)>(((390, 664), "I want more"), ((820, 1100), "I hurt"))
  tab = open_touch_screen(size.0, size.1)
  scroll_to_the_end(tab)
  tab.tap("Try “{phrase}”")
  expect hidden(tab, size) == []

  scroll_to_the_end(tab)
  tab.tap("Watch it")
  expect hidden(tab, size) == []
}
