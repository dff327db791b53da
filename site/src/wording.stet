// How figures are written, so that they read the same all over the page.
import ./rules/steps { Steps }

// Under a minute this has tenths of a second, and from an hour it has no seconds.
pub fn time(ms: Int) -> Text {
  tenths = (ms + 50) / 100
  seconds = (ms + 500) / 1000
  minutes = (ms + 30_000) / 60_000
  if tenths < 600 { return "{tenths / 10}.{tenths % 10} s" }
  if seconds < 3600 { return "{seconds / 60} min {seconds % 60} s" }
  "{(minutes / 60).with_commas()} h {minutes % 60} min"
}

expect time(0) == "0.0 s" and time(7250) == "7.3 s" and time(59_949) == "59.9 s"
expect time(59_950) == "1 min 0 s" and time(3_599_499) == "59 min 59 s"
expect time(3_599_500) == "1 h 0 min" and time(5_430_000) == "1 h 31 min"

pub fn waits(count: Int) -> Text { count.with_noun("wait", "waits") }

pub fn presses(count: Int) -> Text { count.with_noun("press", "presses") }

pub fn steps(taken: Steps) -> Text { "{waits(taken.waits)} and {presses(taken.presses)}" }

pub fn word_cost(wait_count: Int, ms: Int) -> Text { "{waits(wait_count)}, {time(ms)}" }

pub fn delayed(word_count: Int) -> Text {
  "{if word_count == 0 { "No word" } else { word_count.with_noun("word", "words") }} would have more waits."
}

expect delayed(0) == "No word would have more waits."
expect delayed(1) == "1 word would have more waits."

// Names a few of the words, and counts the rest.
pub fn some_of(words: [Text]) -> Text {
  var names = words.map(word => "“{word}”")
  if names.size > 4 { names = names[..3] + ["{names.size - 3} others"] }
  listed(names)
}

pub fn listed(names: [Text]) -> Text {
  last = names.last() else return ""
  if names.size == 1 { copy last } else { "{names[..names.size - 1].join(", ")} and {last}" }
}

expect some_of(["a"]) == "“a”" and some_of(["a", "b", "c"]) == "“a”, “b” and “c”"
expect some_of(["a", "b", "c", "d", "e"]) == "“a”, “b”, “c” and 2 others"
