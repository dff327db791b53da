// How phrases are read, as it shows on the page.
import test_tabs { BrowserTab, css, wait }
import ./page_helpers {
  marked, multiword_board, open_example, open_with, plan_with, shared_picture_board, totals,
}

with test_tabs

// Each phrase's times a day, waits and presses.
fn counts(tab: BrowserTab) -> List<Text> {
  cells = tab.texts(css(".phrases tbody tr > :is(:nth-child(2), :nth-child(3), :nth-child(4))"))
  cells.chunks(3).map(row => row.join(" "))
}

// Has the page say a phrase, and returns the words that it said.
fn watch_phrase(tab: BrowserTab, phrase: Str) -> List<Text> {
  tab.click("Try “{phrase}”")
  tab.click("Say the words aloud")
  tab.click("Watch it")
  wait(1m)
  tab.texts(css(".spoken"))
}

test "“No, more!” isn't said as “no more”" {
  tab = open_with(plan_with(multiword_board, "No, more!\nNo. More\nno more x3"))
  expect counts(tab) == ["×2 1 4", "×3 2 2"]
  expect watch_phrase(tab, "No, more!") == ["no", "more"]
}

test "a mark parts a square's words unless the square has it, and a hyphen doesn't" {
  tab = open_with(
    plan_with(multiword_board, "Yes please!\nyes, please\nMr. Bean\nMr Bean\nice-cream")
  )
  expect counts(tab) == ["×1 1 2", "×1 – –", "×2 2 2", "×1 3 2"]
  expect marked(tab, ".phrases") == ["yes", "please"]
  expect tab.texts(css(".phrases tbody tr"))[1].ends_with("×1 – – – –")
}

test "a picture stands for its square's word, where it's counted, tried and printed" {
  tab = open_example("I 🚫 want more")
  expect counts(tab) == ["×1 15 8"] and marked(tab, ".phrases") == []
  expect watch_phrase(tab, "I 🚫 want more") == ["I", "not", "want", "more"]
    and tab.is_visible("Said it!")
  tab.click("Print")
  expect tab.texts(css(".phrase-list .said")) == ["I", "not", "want", "more"]
}

test "a picture, its word and the two together are the same phrase" {
  tab = open_example("I want 🍪\nI want 🍪 cookie\nI want cookie 🍪\n➕ 🎵 x4\nmore music x2")
  expect counts(tab) == ["×3 7 6", "×6 9 4"] and marked(tab, ".phrases") == []
}

test "a picture that two squares share is missing, unless it's beside its word" {
  tab = open_with(plan_with(shared_picture_board, "I 😊 good\nI good 😊\n🎉\nI 😊"))
  expect counts(tab) == ["×2 2 4", "×1 2 2", "×1 1 2"] and marked(tab, ".phrases") == ["😊"]
  expect watch_phrase(tab, "I 😊") == ["I"] and tab.is_visible("Said part of it")
}

test "a list's number isn't counted or said, and other numbers are" {
  tab = open_with(plan_with("I, want, more\n1, 2, 3", "1. I want more\n2) more\n2 more\n3."))
  expect counts(tab) == ["×1 3 6", "×1 2 2", "×1 4 4", "×1 3 2"]
  expect watch_phrase(tab, "I want more") == ["I", "want", "more"]
}

test "a pasted list's numbers, bullets and counts aren't taken for words" {
  tab = open_example("1. I want more x5\n➢ Help\n☐ yes (x5)\nno x2.")
  expect counts(tab) == ["×5 7 6", "×1 8 2", "×5 4 2", "×2 5 2"]
  expect totals(tab)[1..3] == ["73", "46"] and marked(tab, ".phrases") == []
  expect watch_phrase(tab, "➢ Help") == ["help"] and tab.is_visible("Said it!")
}
