import ./helpers { small_board }
import ./patterns { Pattern }
import ./phrases { read_phrases }
import ./tally { word_ms }
import ./typing { read_grid }

fn is_offered(before: Board, after: Board, text: Str, misses_in_ten: Int = 0) -> Bool {
  Offer.check(before, after, read_phrases(text, before.grid), Pace { misses_in_ten }) is not none
}

test "a regrouping is offered if it lowers the wait, and not for a tie or a rise" {
  rows = Pattern.rows.apply(read_grid("I want\ngo stop"))
  green_first = rows.reordered([:green])
  expect is_offered(rows, green_first, "go x2\nI")
  expect not is_offered(rows, green_first, "go\nI")
  expect not is_offered(rows, green_first, "go\nI x2")
  expect not is_offered(rows, green_first, "")
}

test "a board whose words have moved is refused, however quick it is" {
  (before, after) = (Pattern.rows.apply(read_grid("a b")), Pattern.rows.apply(read_grid("b a")))
  expect not is_offered(before, after.painted([1], :red).reordered([:red]), "b")
}

test "saving presses isn't enough" {
  before = Pattern.rows.apply(read_grid("a b"))
  expect not is_offered(before, Pattern.columns.apply(before.grid), "a b")
}

test "fewer waits aren't offered if misses would then cost more than they save" {
  before = Pattern.rows.apply(read_grid("a b c d e f\ng - - - - -")).reordered([:green])
  after = before.painted([5], :blue).reordered([:green, :blue])
  expect is_offered(before, after, "g x30\nf")
  expect not is_offered(before, after, "g x30\nf", misses_in_ten: 5)
}

test "no word is left waiting longer than the slowest one does now" {
  expect not is_offered(small_board(), small_board().reordered([:blue]), "help")
}

// Giving "f" a group of its own saves it a wait, and makes every lap a step longer.
test "a phrase that's slower by only a few milliseconds is named" {
  before = Pattern.rows.apply(read_grid("a b c\nd e f"))
  after = before.painted([5], :blue)
  phrases = read_phrases("a\nf x9\njuice", before.grid)
  offer = Offer.check(before, after, phrases, Pace { step_tenths: 3, misses_in_ten: 1 })
    else panic("it wasn't offered")
  expect offer.changes().map(change => (change.ms_before, change.ms_after))
    == [(some(465), some(495)), (some(1395), some(840)), (none, none)]
  expect offer.slowed_phrases() == ["a"]
}

test "an urgent word may get quicker, but never gets more waits, even if it's in no phrase" {
  rows = Pattern.rows.apply(read_grid("I want\ngo stop"))
  (first, second) = (rows.with_stars([1], true), rows.with_stars([3], true))
  expect not is_offered(first, first.reordered([:green]), "go")
  expect is_offered(second, second.reordered([:green]), "go")
}

// "a" saves a press when it's left alone, which at this pace outweighs its extra wait.
test "an urgent word never gets more waits, even if its time would fall" {
  plain = Pattern.rows.apply(read_grid("a b c d e f"))
  starred = plain.with_stars([0], true)
  after = plain.painted([0], :green).painted([5], :blue).reordered([:blue, :green])
  pace = Pace { misses_in_ten: 5 }
  expect word_ms(Layout(after), 0, pace) < word_ms(Layout(plain), 0, pace)
  expect is_offered(plain, after, "f", misses_in_ten: 5)
  expect not is_offered(starred, after.with_stars([0], true), "f", misses_in_ten: 5)
}

test "a group isn't added if that makes an urgent word's miss cost more" {
  before = Pattern.rows.apply(read_grid("a b c\nd e f")).with_stars([0], true)
  expect is_offered(before, before.painted([5], :blue), "f")
  expect not is_offered(before, before.painted([5], :blue), "f", misses_in_ten: 1)
}

test "a locked group keeps its color, its turn and its words" {
  plain = Pattern.rows.apply(read_grid("a b\nc d\ne f\ng h"))
  after = each(
    plain.reordered([:pink]),
    plain.painted([2, 3], :red).reordered([:pink, :red]),
    plain.painted([3], :yellow).reordered([:pink, :green]),
    plain.painted([0], :green).reordered([:pink, :green]),
  )

  locked = plain.with_lock(:green, true)
  expect is_offered(plain, after, "g")
  expect not is_offered(locked, after.with_lock(:green, true), "g")
  expect is_offered(locked, locked.reordered([:pink, :green]), "g")
}

test "a regrouping that drops or adds a star or a lock is refused" {
  before = Pattern.rows.apply(read_grid("a b\nc d\ne f")).protecting([5], [:green])
  after = before.reordered([:blue, :green])
  expect is_offered(before, after, "e")
  expect not is_offered(before, after.protecting(each<List<Int>>([], [4, 5]), [:green]), "e")
  expect not is_offered(before, after.with_lock(:green, false), "e")
}
