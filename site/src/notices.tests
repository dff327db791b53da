import test_tabs { BrowserTab, css, open_tab }
import ./page_helpers {
  locked, open_lone_stop, open_small, saved_plan, star, starred, store_plan, tile, words_in,
}
import ./rules/whole_plan { Plan }

with test_tabs

// This leaves out each one's button.
fn notices(tab: BrowserTab) -> List<Text> {
  tab.texts(css(".toast")).map(text => text.replace(" ×", ""))
}

fn retype(tab: BrowserTab, words: Str) {
  tab.click("Edit words")
  tab.type("Words", words)
}

test "a locked group can be moved, and a pattern clears its lock, each with one notice" {
  set_time_limit(120s)
  tab = open_tab("/")
  star(tab, ["hurt"])
  tab.click("Lock pink")
  tab.press_in("Move Pink", "space")
  tab.press("right")
  tab.press("space")
  expect locked(tab) == ["5 Pink"]
  expect notices(tab) == ["An urgent word waits longer now: “hurt” went from 6 waits to 7."]

  moved = saved_plan(tab)
  tab.click("Dismiss")
  tab.click("Columns")
  expect notices(tab) == ["That cleared the lock on pink."]
  expect locked(tab) == [] and starred(tab) == ["hurt"]
  tab.click("Undo")
  expect saved_plan(tab) == moved and locked(tab) == ["5 Pink"]
}

// The first quarter has three rows of three. "I" is still first, and "help" goes from 8 waits to 7.
test "one notice names every urgent word that waits longer, and no other" {
  tab = open_tab("/")
  star(tab, ["I", "want", "like", "go", "book", "music", "help"])
  tab.click("Lock green")
  tab.click("Lock blue")
  tab.click("Quarters")
  expect notices(tab) == [
    "That cleared the locks on green and blue. Urgent words wait longer now: "
      + "“want” went from 1 wait to 3, “like” went from 2 waits to 4, “go” went from 3 waits to 5, "
      + "“book” went from 2 waits to 6 and “music” went from 3 waits to 7.",
  ]
}

test "painting or adding a word gets a notice if it delays an urgent word, and only then" {
  tab = open_small("juice")
  star(tab, ["stop"])
  tab.click("Paint with green")
  tab.click(tile("help"))
  expect notices(tab) == []
  if each(true, false) {
    tab.click(tile("want"))
  } else {
    tab.click("Lock yellow")
    tab.click("Add “juice”")
  }

  expect notices(tab) == ["An urgent word waits longer now: “stop” went from 2 waits to 3."]
}

test "retyping keeps a star with its word, and warns before it removes one" {
  tab = open_lone_stop()
  star(tab, ["stop"])
  tab.click("Lock yellow")
  retype(tab, "wait, stop\ngo, more, help")
  expect not tab.has_text(css("dialog"), "urgent") and starred(tab, place: "dialog") == ["stop"]
  tab.click("Save")
  expect starred(tab) == ["stop"] and locked(tab) == ["1 Yellow"]
  expect notices(tab) == ["An urgent word waits longer now: “stop” went from 0 waits to 1."]
  tab.click("Undo")

  retype(tab, "halt\ngo, more, help")
  expect tab.texts(css("dialog .alert")) == ["This removes an urgent word: “stop”."]
  tab.click("Save")
  expect starred(tab) == [] and words_in(tab, :yellow) == ["halt"]
  tab.click("Undo")
  expect starred(tab) == ["stop"] and locked(tab) == ["1 Yellow"]
}

test "a word that another tab has just starred isn't removed without a warning" {
  tab = open_lone_stop()
  retype(tab, "halt\ngo, more, help")
  other = Plan { ..saved_plan(tab), board: saved_plan(tab).board.with_stars([0], true) }
  store_plan(tab, other, is_heard: false)
  tab.click("Save")
  expect saved_plan(tab) == other and tab.is_visible("This removes an urgent word: “stop”.")
  tab.click("Save")
  expect words_in(tab, :yellow) == ["halt"] and not tab.is_visible(css("dialog"))
}

test "a notice goes by the stars that are saved, even if this tab slept through them" {
  tab = open_lone_stop()
  other = Plan { ..saved_plan(tab), board: saved_plan(tab).board.protecting([4], [:green]) }
  store_plan(tab, other, is_heard: false)
  tab.click("Rows")
  expect notices(tab) == ["That cleared the lock on green."] and starred(tab) == ["more"]
}
