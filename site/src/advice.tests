import json
import test_tabs { BrowserTab, css, open_tab, role, wait }
import ./page_helpers {
  marked, open_example, open_with, plan_with, saved_plan, show_suggestions, store_plan,
  suggestions_tab, totals,
}
import ./rules/patterns { Pattern }
import ./rules/steps { Pace }
import ./rules/typing { read_grid }
import ./rules/whole_plan { Plan }

with test_tabs

// The board is two rows of two, and each step takes 2 seconds.
fn suggest_for_four_words(phrases: Str) -> BrowserTab {
  pace = Pace { step_tenths: 20, misses_in_ten: 0 }
  tab = open_with(Plan { ..plan_with("I want\nyes no", phrases), pace })
  show_suggestions(tab)
  tab
}

test "a suggestion saves just what it says, moves no word, and can be undone" {
  tab = suggest_for_four_words("yes x5\nno x4\nI")
  expect totals(tab)[..2] == ["46.0 s", "13"]
  expect tab.texts(css(".saving"))[0] == "Saves 16.0 s a day 13 → 5 waits"
  expect tab.texts(css(".suggestion .hint"))[0] == "Scans green, yellow. Slows down “I”."
  expect tab.texts(css(".suggestion:first-of-type .turn")) == ["2", "1"]

  tab.click("Use this: Change only the order")
  expect totals(tab)[..2] == ["30.0 s", "5"]
  expect tab.texts(css(".easel .word")) == ["I", "want", "yes", "no"]
  tab.click("Undo")
  expect totals(tab)[1] == "13"
}

test "a suggestion names the words that it repaints" {
  tab = suggest_for_four_words("no x9")
  expect tab.texts(css(".suggestion h3"))[..2] == ["Change only the order", "Repaint a few words"]
  tab.click("Use this: Change only the order")
  wait(1s)
  expect tab.texts(css(".saving"))[0] == "Saves 27.0 s a day 9 → 0 waits"
  expect tab.texts(css(".suggestion .hint"))[0] == "Repaints “yes”. No phrase gets slower."
}

test "a comparison shows each phrase before and after" {
  tab = suggest_for_four_words("yes x5\nno x4\nI")
  tab.click("Compare: Change only the order")
  expect tab.texts(css("dialog tbody tr"))
    == ["yes ×5 4.0 s 2.0 s", "no ×4 6.0 s 4.0 s", "I ×1 2.0 s slower 4.0 s"]
  expect tab.texts(css("figcaption b")) == ["Now: 46.0 s a day", "Suggested: 30.0 s a day"]
  expect tab.texts(css("dialog .turn")) == ["1", "2", "2", "1"]

  tab.click(role(:button, "Use this"))
  wait(1s)
  expect totals(tab)[1] == "5" and not tab.is_visible(css("dialog"))
}

test "a comparison marks missing words, and gives no time for a phrase that can't be said" {
  set_time_limit(120s)
  tab = open_example("I don't want more\nzebra\nyes x10")
  show_suggestions(tab)
  tab.click("Compare: Change only the order")
  expect [1, 2, 3].map(row => marked(tab, "dialog tr:nth-child({row})"))
    == [["don't"], ["zebra"], []]
  expect tab.texts(css("dialog tbody tr > :nth-child(3)")) == ["20.9 s", "–", "9.8 s"]
  expect tab.texts(css("dialog tbody tr > :nth-child(4)")) == ["17.6 s", "–", "3.2 s"]
}

// The rows are used 20, 27, 9, 1 and 46 times a day. Going from turns 0, 1, 2, 3 and 4 to turns 2,
// 1, 3, 4 and 0 takes their waits from 232 to 98, which saves 134.
test "a comparison gives the day's steps and the slowest word, and the tab the best saving" {
  set_time_limit(120s)
  tab = open_tab("/")
  show_suggestions(tab)
  best = tab.texts(css(".saving b"))[3].replace("Saves", "save").replace(" a day", "")
  expect tab.texts(css("[role=tab] .badge")) == [best]

  tab.click("Compare: Change only the order")
  expect tab.texts(css("figcaption small")) == [
    "389 waits and 206 presses. The slowest word takes 9 waits.",
    "255 waits and 206 presses. The slowest word takes 9 waits.",
  ]
}

test "old suggestions go as soon as the board changes" {
  tab = suggest_for_four_words("yes x5\nno x4\nI")
  expect tab.is_visible(css(".suggestion"))
  tab.click("Columns")
  expect tab.is_visible("Looking for quicker groups…") and not tab.is_visible(css(".suggestion"))
  wait(1s)
  expect tab.texts(css(".saving")).all(saving => saving.contains(" 13 → "))
}

test "a comparison closes for good if another tab changes the plan" {
  tab = suggest_for_four_words("yes x5\nno x4\nI")
  tab.click("Compare: Change only the order")
  open_tab("/").type("Misses for every 10 presses", "1")
  wait(1s)
  expect not tab.is_visible(css("dialog"))
}

// A tab that's frozen in the background doesn't hear of another tab's change.
test "a suggestion isn't used if another tab has changed the board, the phrases or the pace" {
  tab = suggest_for_four_words("yes x5\nno x4\nI")
  saved = saved_plan(tab)
  changed = json.encode(
    each(
      Plan { ..saved, board: Pattern.rows.apply(read_grid("yes no\nI want")) },
      Plan { ..saved, board: saved.board.painted([1], :red) },
      Plan { ..saved, phrases: "I x99" },
      Plan { ..saved, pace: Pace { step_tenths: 20, misses_in_ten: 5 } },
      Plan { ..saved, pace: Pace { ..saved.pace, passes: :twice } },
    )
  )

  tab.store(:local, "plan", changed, is_heard: false)
  tab.click("Use this: Change only the order")
  expect tab.stored(:local, "plan") == changed
  expect tab.is_visible("The plan has just changed, so that suggestion wasn’t used.")
  expect not tab.has_text(css("body"), "Regrouped") and tab.is_disabled("Undo")
}

test "a suggestion is still used if another tab has only retyped the same phrases" {
  tab = suggest_for_four_words("yes x5\nno x4\nI")
  saved = saved_plan(tab)
  retyped = Plan { ..saved, phrases: "yes x5\n\nno x4\nI x1" }
  store_plan(tab, retyped, is_heard: false)
  tab.click("Use this: Change only the order")
  expect tab.is_visible("Regrouped, which saves 16.0 s a day.") and totals(tab)[1] == "5"
}

test "a board that can't be bettered gets no suggestions" {
  tab = suggest_for_four_words("I x5\nwant")
  expect tab.is_visible("No quicker grouping was found for these phrases.")
  expect tab.texts(suggestions_tab()) == ["Suggestions"]
}

test "each of the example's suggestions gives the total that it promises" {
  set_time_limit(120s)
  tab = open_tab("/")
  show_suggestions(tab)
  titles = tab.texts(css(".suggestion h3"))
  promises = tab.texts(css(".saving"))
  expect titles.size == 4
  for i, title in titles {
    tab.click("Use this: {title}")
    expect promises[i].ends_with(" 389 → {totals(tab)[1]} waits")
    tab.click("Undo")
    wait(1s)
  }
}

test "wherever a phrase has a time, its missing words are marked, and saying nothing has no time" {
  set_time_limit(120s)
  words: List<Text> = [each("I", "juice"), each("", "no", "now"), each("", "want", "juice")]
  typed = words.filter(word => not word.is_empty())
  missing = typed.filter(word => word is "juice" | "now")

  tab = suggest_for_four_words("{typed.join(" ")}\nyes x99")
  tab.click("Compare: Change only the order")
  expect_honest(tab, "dialog tbody tr:first-child", typed, missing)
  tab.click("Close")
  tab.click("Phrases")
  expect_honest(tab, ".phrases tbody tr:first-child", typed, missing)
  tab.click("Print")
  if missing == typed {
    expect tab.texts(css(".phrase-list li")) == ["yes 4.0 s"]
  } else {
    expect_honest(tab, ".phrase-list li:first-child", typed, missing)
  }
}

fn expect_honest(tab: BrowserTab, row: Str, typed: [Text], missing: [Text]) {
  text = tab.texts(css(row))[0]
  expect text.replace(" not on board", "").starts_with("{typed.join(" ")} ")
  expect marked(tab, row) == missing
  expect text.contains(".0 s") == (missing != typed)
}

test "the example's four suggestions each save more than the one before" {
  set_time_limit(120s)
  tab = open_tab("/")
  show_suggestions(tab)
  expect tab.texts(css(".saving")) == [
    "Saves 3 min 41 s a day 389 → 255 waits",
    "Saves 4 min 32 s a day 389 → 224 waits",
    "Saves 4 min 39 s a day 389 → 207 waits",
    "Saves 5 min 33 s a day 389 → 182 waits",
  ]
  expect tab.texts(css(".suggestion h3"))[1] == "Repaint a few words"
  expect tab.texts(css(".suggestion .hint"))[1]
    .starts_with("Repaints “like”, “book” and “stop”, and changes the order.")
}
