import test_tabs { BrowserTab, css, open_tab, wait }
import ./page_helpers {
  locked, open_lone_stop, open_with, saved_plan, show_suggestions, star, starred, store_plan,
  words_in,
}
import ./rules/board { Paint }
import ./rules/layout { Layout }
import ./rules/tally { word_ms, word_waits }
import ./rules/whole_plan { Plan, example_plan }
import ./trial_helpers { twice_setting }

with test_tabs

// These are "hurt", "stop" and "help".
const three_stars: List<Int> = [21, 27, 28]

fn open_protected(stars: [Int], locks: [Paint]) -> BrowserTab {
  tab = open_with(Plan { ..example_plan(), board: example_plan().board.protecting(stars, locks) })
  show_suggestions(tab)
  tab
}

// The day's waits after each suggestion.
fn promised_waits(tab: BrowserTab) -> List<Int> {
  tab.texts(css(".saving")).map(saving => {
    (saving.cut_text("→ ").1 else "").cut(' ').0.to_int() else panic("it gives no waits")
  })
}

test "a new order spares the urgent words, and says which others would wait longer" {
  set_time_limit(120s)
  tab = open_protected(three_stars, [])
  expect tab.texts(css(".suggestion .hint"))[0]
    .starts_with("Scans orange, green, yellow, pink, blue.")
  expect tab.texts(css(".saving"))[0].ends_with(" 389 → 263 waits")
  expect tab.texts(css(".delay-count"))[0] == "12 words would have more waits."
  expect (promised_waits(tab).last() else 389) <= 210

  tab.click("Compare: Change only the order")
  expect tab.texts(css(".urgent-changes tbody tr")) == [
    "hurt 6 waits, 12.7 s 6 waits, 12.7 s",
    "stop 7 waits, 14.3 s 3 waits, 7.7 s",
    "help 8 waits, 15.8 s 4 waits, 9.2 s",
  ]
  expect tab.texts(css(".delays b")).join(" ")
    == "I you Mom Dad teddy what book music balloon outside cookie potty"
  expect tab.texts(css(".delays .badge")) == List<Text>.filled(12, "+2")
  expect tab.texts(css(".delays li"))[11] == "potty +2 7 → 9 waits"
}

test "whichever suggestion is used, the stars and locks stay, and are kept to" {
  set_time_limit(120s)
  (stars, locks) =
    each<(List<Int>, List<Paint>)>((three_stars, []), ([], [:yellow]), (three_stars, [:yellow]))
  tab = open_protected(stars, locks)
  before = saved_plan(tab)
  titles = tab.texts(css(".suggestion h3"))
  expect titles.size >= 3
  for title in titles {
    tab.click("Use this: {title}")
    after = saved_plan(tab).board
    expect after != before.board and after.stars == stars and after.locks == locks
    for square in stars {
      (was, now) = (Layout(before.board), Layout(after))
      expect word_waits(now, square) <= word_waits(was, square)
      expect word_ms(now, square, before.pace) <= word_ms(was, square, before.pace)
    }

    if not locks.is_empty() {
      expect locked(tab) == ["1 Yellow"]
      expect words_in(tab, :yellow) == ["I", "you", "Mom", "Dad", "teddy", "what"]
    }

    tab.click("Undo")
    wait(1s)
  }
}

test "the other groups are put in their best order around a locked one" {
  set_time_limit(120s)
  (stars, order, waits) =
    each<(List<Int>, Text, Int)>(([], "blue, pink", 288), (three_stars, "pink, blue", 296))
  tab = open_protected(stars, [:yellow])
  expect tab.texts(css(".suggestion .hint"))[0].starts_with("Scans yellow, orange, green, {order}.")
  expect promised_waits(tab)[0] == waits and (promised_waits(tab).last() else 389) <= 250
}

test "if nothing is found, the page says that the stars or locks may be why" {
  set_time_limit(120s)
  (stars, locks, cause) = each<(List<Int>, List<Paint>, Text)>(
    ([], Paint.all, "locks"),
    (three_stars, Paint.all, "stars and locks"),
  )
  tab = open_protected(stars, locks)
  expect tab.is_visible("No quicker grouping was found for these phrases. The {cause} may be why.")
  expect not tab.is_visible(css(".suggestion"))
}

test "a third group is ruled out by an urgent word's misses, unless there are none" {
  tab = open_lone_stop()
  show_suggestions(tab)
  expect (tab.texts(css(".saving")).last() else "").ends_with(" 20 → 0 waits")
  star(tab, ["stop"])
  wait(1s)
  expect tab.texts(css(".urgent-words li")) == ["stop 0 waits, 1.1 s"] and promised_waits(tab) == []
  expect tab.is_visible("No quicker grouping was found for these phrases. The stars may be why.")

  tab.type("Misses for every 10 presses", "0")
  wait(1s)
  expect promised_waits(tab).last() == 10
  tab.click(css(".suggestion:last-of-type button:first-child"))
  expect Layout(saved_plan(tab).board).groups[0].squares == [0] and starred(tab) == ["stop"]
}

test "a suggestion isn't used if another tab has changed the stars or the locks" {
  set_time_limit(120s)
  tab = open_protected([], [])
  board = example_plan().board
  changed = Plan {
    ..example_plan(),
    board: each(board.with_stars([21], true), board.with_lock(:green, true)),
  }

  store_plan(tab, changed, is_heard: false)
  tab.click("Use this: Change only the order")
  expect saved_plan(tab) == changed and tab.is_disabled("Undo")
  expect tab.is_visible("The plan has just changed, so that suggestion wasn’t used.")
}

test "a tab that hears of another's star looks again" {
  set_time_limit(120s)
  first = open_protected([], [])
  expect promised_waits(first)[0] == 255
  star(open_tab("/"), ["hurt"])
  wait(1s)
  expect promised_waits(first)[0] == 263
}

test "the example's suggestions follow its stars, and then a lock and the second pass" {
  set_time_limit(120s)
  tab = open_tab("/")
  star(tab, ["hurt", "stop", "help"])
  show_suggestions(tab)
  expect promised_waits(tab) == [263, 228, 212, 181]

  for label in ["Lock yellow", "Try it", twice_setting, "Plan"] { tab.click(label) }

  show_suggestions(tab)
  expect promised_waits(tab) == [296, 259, 251, 225]
  expect tab.texts(css(".saving b")).last() == "Saves 4 min 5 s a day"
}
