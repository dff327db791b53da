// What's in sight when a try begins.
import test_tabs { BoundingBox, BrowserTab, css, wait }
import ./page_helpers { Hand, is_inside, middle_of, open_touch_screen, open_with }
import ./rules/grid { Grid }
import ./rules/patterns { Pattern }
import ./rules/whole_plan { Plan, example_plan }
import ./rules/word { Word }

with test_tabs

const parts: List<Text> = [".message", ".stage .board", "#switch"]

// Which of the message, the board and the switch aren't wholly in a window of this size.
fn hidden(tab: BrowserTab, size: (Int, Int)) -> List<Text> {
  window = BoundingBox { x: 0.0, y: 0.0, width: F64(size.0), height: F64(size.1) }
  parts.filter(part => not is_inside(tab.bounding_box(css(part)), window))
}

fn scroll_to_the_end(tab: BrowserTab) {
  tab.scroll_by(css("main"), 0.0, 5000.0)
  wait(1s)
}

test "on a phone or a tablet, a phrase's Try button and “Watch it” bring the scan into sight" {
  set_time_limit(120s)
  (size, phrase) = each<((Int, Int), Text)>(((390, 664), "I want more"), ((820, 1100), "I hurt"))
  tab = open_touch_screen(size.0, size.1)
  scroll_to_the_end(tab)
  tab.tap("Try “{phrase}”")
  expect hidden(tab, size) == []

  scroll_to_the_end(tab)
  tab.tap("Watch it")
  expect hidden(tab, size) == []
}

// Phones either way up, a tablet, and a short and a tall window on a desk.
const sizes = [(320, 480), (390, 664), (844, 390), (820, 1100), (1280, 520), (1366, 850)]

// The tallest board, with a last phrase whose message takes several lines.
fn tall_plan() -> Plan {
  grid = Grid { columns: 3, squares: List.filled_by(30, at => Word.parse("word{at}")) }
  lines = List.filled_by(12, at => "word{at} ".repeat(at + 1))
  Plan { board: Pattern.rows.apply(grid), phrases: lines.join("\n") }
}

fn expect_in_sight(tab: BrowserTab, size: (Int, Int)) {
  [message, board, switch] = parts.map(part => tab.bounding_box(css(part))) else panic("3 parts")
  if max(board.y + board.height, switch.y + switch.height) - message.y <= F64(size.1) {
    expect hidden(tab, size) == []
  } else {
    expect (message.y - 1.0).abs() <= 0.5
  }
}

test "in any window, a try begins with all three in sight, or else with the message at the top" {
  set_time_limit(120s)
  size = each(sizes)
  tab = open_with(each(example_plan(), tall_plan()))
  tab.resize(size.0, size.1)
  tab.click(css(".phrases tbody tr:last-child button"))
  expect_in_sight(tab, size)

  for label in ["Watch it", "Watch a miss"] {
    scroll_to_the_end(tab)
    tab.click(label)
    wait(2s)
    expect_in_sight(tab, size)
    expect tab.is_focused("Switch")
    tab.click("Start over")
  }
}

// The presses start the scan, say wrong words and the right one, and go on after the end.
test "wherever the page has been scrolled to, pressing the switch leaves it there" {
  set_time_limit(120s)
  size = each((390, 664), (844, 390))
  way = each("space", "enter", "tap")
  tab = open_with(Plan { ..example_plan(), phrases: "you" })
  tab.resize(size.0, size.1)
  tab.click("Try it")
  tab.scroll_by(css(".message"), 0.0, each(40.0, 5000.0))
  wait(1s)
  switch = tab.bounding_box("Switch")
  spot =
    (switch.x + switch.width / 2.0, (switch.y + switch.height / 2.0).clamp(5.0, F64(size.1) - 5.0))
  page = tab.bounding_box(css("html")).y
  for waits in [0, 0, 0, 0, 1, 0] {
    wait(1500ms * waits)
    if way == "tap" { Hand.finger.hit(tab, spot) } else { tab.press(way) }
    expect tab.bounding_box(css("html")).y == page
  }

  expect tab.is_visible("Said it!")
}

// The page moves under the finger, which may then be over any of the settings.
test "a double tap on “Watch it” changes no setting" {
  set_time_limit(120s)
  tab = open_touch_screen(390, 800)
  tab.tap("Try it")
  for distance in 0..=200 by 20 {
    scroll_to_the_end(tab)
    tab.scroll_by(css(".stage .hint"), 0.0, -F64(distance))
    wait(1s)
    spot = middle_of(tab, "Watch it")
    for _ in 0..2 { Hand.finger.hit(tab, spot) }

    expect tab.is_disabled("Undo") and tab.is_checked("Say the words aloud")
    wait(1s)
    tab.tap("Start over")
  }
}
