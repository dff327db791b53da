import ./helpers { small_board }
import ./patterns { Pattern }
import ./phrases { read_phrases }
import ./typing { read_grid }

fn is_offered(before: Board, after: Board, text: Str, misses_in_ten: Int = 0) -> Bool {
  Offer.check(before, after, read_phrases(text, before.grid), Pace { misses_in_ten }) is not none
}

test "a regrouping is offered if it lowers the wait, and not for a tie or a rise" {
  rows = Pattern.rows.apply(read_grid("I want\ngo stop"))
  green_first = rows.reordered([:green])
  expect is_offered(rows, green_first, "go x2\nI")
  expect not is_offered(rows, green_first, "go\nI")
  expect not is_offered(rows, green_first, "go\nI x2")
  expect not is_offered(rows, green_first, "")
}

test "a board whose words have moved is refused, however quick it is" {
  (before, after) = (Pattern.rows.apply(read_grid("a b")), Pattern.rows.apply(read_grid("b a")))
  expect not is_offered(before, after.painted([1], :red).reordered([:red]), "b")
}

test "saving presses isn't enough" {
  before = Pattern.rows.apply(read_grid("a b"))
  expect not is_offered(before, Pattern.columns.apply(before.grid), "a b")
}

test "fewer waits aren't offered if misses would then cost more than they save" {
  before = Pattern.rows.apply(read_grid("a b c d e f\ng - - - - -")).reordered([:green])
  after = before.painted([5], :blue).reordered([:green, :blue])
  expect is_offered(before, after, "g x30\nf")
  expect not is_offered(before, after, "g x30\nf", misses_in_ten: 5)
}

test "no word is left waiting longer than the slowest one does now" {
  expect not is_offered(small_board(), small_board().reordered([:blue]), "help")
}

// Giving "f" a group of its own saves it a wait, and makes every lap a step longer.
test "a phrase that's slower by only a few milliseconds is named" {
  before = Pattern.rows.apply(read_grid("a b c\nd e f"))
  after = before.painted([5], :blue)
  phrases = read_phrases("a\nf x9\njuice", before.grid)
  offer = Offer.check(before, after, phrases, Pace { step_tenths: 3, misses_in_ten: 1 })
    else panic("it wasn't offered")
  expect offer.changes().map(change => (change.ms_before, change.ms_after))
    == [(some(465), some(495)), (some(1395), some(840)), (none, none)]
  expect offer.slowed_phrases() == ["a"]
}
