// Helpers for the tests of "Try it".
import test_tabs { BrowserTab, css, wait }
import ./page_helpers { open_small }

pub const twice_setting = "Go through a group twice"

// How long a step lasts on the example, and after `open_small`.
pub const example_step = 1500ms
pub const small_step = 2s

// "stop help" is counted as 4 waits and 3 presses.
pub fn try_stop_help() -> BrowserTab {
  tab = open_small()
  tab.click("Try “stop help”")
  tab
}

pub fn lit(tab: BrowserTab) -> List<Text> { tab.texts(css(".lit .word")) }

pub fn score(tab: BrowserTab) -> List<Text> { tab.texts(css(".score dd")) }

// Lets this many steps go by, and presses halfway through the next.
pub fn press_after(tab: BrowserTab, waits: Int, step: Duration) {
  wait(step * waits + step / 2)
  tab.press("space")
}
