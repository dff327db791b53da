import json
import test_tabs { BoundingBox, BrowserTab, css, open_blank_tab, wait }
import ./rules/board { Paint }
import ./rules/helpers { lone_stop_board, small_board }
import ./rules/patterns { Pattern }
import ./rules/steps { Pace }
import ./rules/typing { read_grid }
import ./rules/whole_plan { Plan, example_plan }

// These two boards are as a parent would type them.
pub const multiword_board = "no, more, no more\nyes please, Mr. Bean, ice cream"
pub const shared_picture_board = "😊 happy, 😊 good\nI, 🎉"

// The board is grouped by its rows.
pub fn plan_with(words: Str, phrases: Str) -> Plan {
  Plan { board: Pattern.rows.apply(read_grid(words)), phrases }
}

// Opens the page on `small_board`, at 2 seconds a step and with no misses.
pub fn open_small(phrases: Str = "want more x3\nstop help") -> BrowserTab {
  open_with(Plan {
    board: small_board(),
    phrases,
    pace: Pace { step_tenths: 20, misses_in_ten: 0 },
  })
}

// Opens the page on the example's board and pace.
pub fn open_example(phrases: Str) -> BrowserTab { open_with(Plan { ..example_plan(), phrases }) }

// Opens the page on `lone_stop_board`, at the example's pace.
pub fn open_lone_stop(phrases: Str = "more x10") -> BrowserTab {
  open_with(Plan { board: lone_stop_board(), phrases })
}

// Opens the example on a touch screen of this size.
pub fn open_touch_screen(width: Int, height: Int) -> BrowserTab {
  tab = open_blank_tab()
  tab.add_touch_screen()
  tab.resize(width, height)
  tab.visit("/")
  tab
}

pub fn open_with(plan: Plan) -> BrowserTab {
  tab = open_blank_tab()
  store_plan(tab, plan)
  tab.visit("/")
  tab
}

// Saves a plan as another tab would. A tab that's frozen in the background doesn't hear of that.
pub fn store_plan(tab: BrowserTab, plan: Plan, is_heard: Bool = true) {
  tab.store(:local, "plan", json.encode(plan), is_heard: is_heard)
}

pub fn saved_plan(tab: BrowserTab) -> Plan { json.decode<Plan>(tab.stored(:local, "plan") else "") }

pub fn save_new_board(tab: BrowserTab, words: Str) {
  tab.click("New board")
  tab.type("Words", words)
  tab.click("Save")
}

pub fn save_phrases(tab: BrowserTab, phrases: Str) {
  tab.click("Edit phrases")
  tab.type("Phrases, one to a line", phrases)
  tab.click("Save")
}

pub fn choose_example(tab: BrowserTab) {
  tab.click("File")
  tab.click("Go back to the example")
}

pub fn open_copy(tab: BrowserTab, text: Str) {
  tab.add_file("plan.json", "application/json", text.bytes)
  tab.click("File")
  tab.type("Open a copy", "plan.json")
}

pub fn suggestions_tab() -> Text { css("[role=tab]", showing: "Suggestions") }

// This waits for the search to end.
pub fn show_suggestions(tab: BrowserTab) {
  tab.click(suggestions_tab())
  wait(1s)
}

// The day's time, its waits, its presses and the time that's lost to misses.
pub fn totals(tab: BrowserTab) -> List<Text> { tab.texts(css(".summary dd")) }

pub fn words_in(tab: BrowserTab, paint: Paint) -> List<Text> {
  tab.texts(css(".easel .square[data-paint={paint.name}] .word"))
}

// The words inside `place` that are struck through, each of which has to say why.
pub fn marked(tab: BrowserTab, place: Str) -> List<Text> {
  words = tab.texts(css("{place} s"))
  expect tab.texts(css("{place} s + small")) == List<Text>.filled(words.size, "not on board")
  words
}

pub fn is_inside(box: BoundingBox, frame: BoundingBox) -> Bool {
  frame.x <= box.x
    and box.x + box.width <= frame.x + frame.width
    and frame.y <= box.y
    and box.y + box.height <= frame.y + frame.height
}

// A word's button on the board that's being painted.
pub fn tile(word: Str) -> Text { css(".easel .tile[aria-label^='{word}, ']") }

// Stars each of these words, or unstars it.
pub fn star(tab: BrowserTab, words: [Str]) {
  tab.click("Star urgent words")
  for word in words { tab.click(tile(word)) }

  tab.click("Star urgent words")
}

// The words that have a star on the board that's inside `place`.
pub fn starred(tab: BrowserTab, place: Str = ".easel") -> List<Text> {
  tab.texts(css("{place} .square:has(.star) .word"))
}

// The groups that are shown as locked.
pub fn locked(tab: BrowserTab) -> List<Text> {
  tab.texts(css(".groups li:has(.lock[aria-pressed=true]) .brush"))
}

pub type Hand = mouse | finger

// Brings an element into sight, and gives its middle in pixels from the window's corner.
pub fn middle_of(tab: BrowserTab, target: Str) -> (F64, F64) {
  tab.hover(target)
  box = tab.bounding_box(target)
  (box.x + box.width / 2.0, box.y + box.height / 2.0)
}

// Clicks or taps whatever is at this spot in the window.
pub fn Hand.hit(self, tab: BrowserTab, spot: (F64, F64)) {
  layers = ["dialog.confirm", "dialog.question", "dialog", "html"].map(layer => css(layer))
  top = layers.first_where(layer => tab.is_visible(layer)) else panic("the page is hidden")
  box = tab.bounding_box(top)
  (x, y) = (spot.0 - box.x, spot.1 - box.y)
  if self == :mouse {
    tab.point_at(top, x, y)
    tab.pointer_down()
    tab.pointer_up()
  } else {
    tab.finger_down(top, x, y)
    tab.finger_up()
  }
}
