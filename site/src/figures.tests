// The proofs stop where the page draws their answers. These tests read the figures back on plans
// that are drawn at random, and work them out again from "How it counts" in the README.
import random
import test_tabs { BrowserTab, css, wait }
import ./page_helpers { open_with, saved_plan, show_suggestions, totals }
import ./rules/board { Board, Paint }
import ./rules/helpers { board_from }
import ./rules/steps { Pace, Passes }
import ./rules/whole_plan { Plan }
import ./wording

with test_tabs

const sample_count = 12

data Line { squares: List<Int>, times: Int }
data Sample { board: Board, lines: List<Line>, pace: Pace }

// Its groups are scattered and out of order, and no two of its phrases start with the same word.
fn sample_from(seed: Int, passes: Passes) -> Sample {
  var rng = random.new(seed), order = Paint.all[..5].list()
  rng.shuffle(edit order)
  var squares = List<Paint?>()
  for square in 0..11 {
    squares.push(if square == 5 { none } else { order[rng.below(5)] })
  }

  board = board_from(4, squares, order)
  var words = board.grid.filled(), lines = List<Line>()
  rng.shuffle(edit words)
  for first in words[..5] {
    var said: List<Int> = [first]
    for _ in 0..rng.below(6) { said.push(words[rng.below(words.size)]) }

    lines.push(Line { squares: said, times: 1 + rng.below(9) })
  }

  Sample {
    board,
    lines,
    pace: Pace { step_tenths: 3 + rng.below(20), misses_in_ten: rng.below(6), passes },
  }
}

fn names(squares: [Int], between: Str = " ") -> Text {
  squares.map(square => "w{square}").join(between)
}

fn Sample.open(self) -> BrowserTab {
  phrases = @lines.map(line => "{names(line.squares)} x{line.times}").join("\n")
  open_with(Plan { board: @board, phrases, pace: @pace })
}

fn Sample.group(self, paint: Paint) -> List<Int> {
  @board.grid.filled().filter(square => @board.paints[square] == paint)
}

// `passed` has the group that's lit during each wait for a group. The `misses` are in half steps.
data Way { passed: List<Paint>, waits: Int, presses: Int, misses: List<Int> }

fn Sample.way_to(self, square: Int) -> Way {
  group = @group(@board.paints[square])
  turn = @board.order.find(@board.paints[square]) else panic("its group has no turn")
  (passed, lap) = (@board.order[..turn].list(), 2 * @board.order.size)
  if group.size == 1 {
    return Way { passed, waits: turn, presses: 1, misses: [lap] }
  }

  waits = turn + group.count(other => other < square)
  missed_word = if @pace.passes == :twice { 2 * group.size } else { 2 * (group.size + turn) + 1 }
  Way { passed, waits, presses: 2, misses: [lap, missed_word] }
}

fn Sample.ways(self, line: Line) -> List<Way> { line.squares.map(square => @way_to(square)) }

fn Sample.ms(self, line: Line) -> Int {
  half_step = 50 * @pace.step_tenths
  @ways(line).sum(way => {
    (2 * way.waits + way.presses) * half_step
      + way.misses.sum() * half_step * @pace.misses_in_ten / 10
  })
}

fn Sample.day_ms(self) -> Int { @lines.sum(line => line.times * @ms(line)) }

fn Sample.day_steps(self) -> (Int, Int) {
  (
    @lines.sum(line => line.times * @ways(line).sum(way => way.waits)),
    @lines.sum(line => line.times * @ways(line).sum(way => way.presses)),
  )
}

test "the plan's figures and beads agree with a plain count" {
  set_time_limit(120s)
  sample = sample_from(each(0..sample_count), each(Passes.all))
  tab = sample.open()
  for index, line in sample.lines {
    (row, ways) = (".phrases tbody tr:nth-child({index + 1})", sample.ways(line))
    worst = ways.flat_map(way => way.misses).max() else 0
    expect tab.texts(css("{row} > *"))[..6] == [
      names(line.squares),
      "×{line.times}",
      "{ways.sum(way => way.waits)}",
      "{ways.sum(way => way.presses)}",
      wording.time(sample.ms(line)),
      "+{wording.time(worst * 50 * sample.pace.step_tenths)}",
    ]

    for paint in sample.board.order {
      expect tab.count(css("{row} .wait[data-paint={paint.name}]"))
        == ways.count(way => way.passed.has(paint))
    }
  }

  (waits, presses) = sample.day_steps()
  lost = sample.day_ms() - (2 * waits + presses) * 50 * sample.pace.step_tenths
  expect totals(tab) == [
    wording.time(sample.day_ms()),
    waits.with_commas(),
    presses.with_commas(),
    wording.time(lost),
  ]
}

test "the printout has the groups as they're scanned, and the plan's times" {
  set_time_limit(120s)
  sample = sample_from(each(0..sample_count), each(Passes.all))
  tab = sample.open()
  tab.click("Print")
  order = sample.board.order
  turns = List.filled_by(order.size, turn => "{turn + 1} {order[turn].label}")
  expect tab.texts(css(".scan-order")) == ["Scan in this order: {turns.join(" ")}"]
  expect tab.texts(css(".group-list li")) == List.filled_by(
    order.size,
    turn => "{turns[turn]} {names(sample.group(order[turn]), between: ", ")}",
  )
  expect tab.texts(css(".phrase-list li"))
    == sample.lines.map(line => "{names(line.squares)} {wording.time(sample.ms(line))}")
}

test "a child who presses by the plain count, without looking, says the phrase" {
  set_time_limit(120s)
  sample = sample_from(each(0..sample_count), each(Passes.all))
  (line, step) = (sample.lines[1], Duration.from_ms(100 * sample.pace.step_tenths))
  tab = sample.open()
  tab.click("Try “{names(line.squares)}”")
  tab.click("Say the words aloud")
  tab.click("Switch")
  for way in sample.ways(line) {
    for waits in [way.passed.size, way.waits - way.passed.size][..way.presses] {
      wait(step * waits + step / 2)
      tab.click("Switch")
    }
  }

  expect tab.texts(css(".spoken")).join(" ") == names(line.squares) and tab.is_visible("Said it!")
  expect tab.has_text(css(".verdict"), "in exactly the counted steps")
}

test "the words that would wait longer, and the urgent ones, agree with a plain count" {
  set_time_limit(120s)
  plain = sample_from(each(0..sample_count), each(Passes.all))
  words = plain.board.grid.filled()
  before = Sample { ..plain, board: plain.board.with_stars([words[3], words[8]], true) }
  tab = before.open()
  show_suggestions(tab)
  expect tab.texts(css(".urgent-words li"))
    == before.board.stars.map(square => "w{square} {before.cost(square)}")
  title = tab.texts(css(".suggestion h3")).last() else panic("nothing was suggested")
  count = tab.texts(css(".delay-count")).last()
  tab.click("Compare: {title}")
  (urgent, delays) = (tab.texts(css(".urgent-changes tbody tr")), tab.texts(css(".delays li")))
  tab.click(css("dialog .primary"))

  after = Sample { ..before, board: saved_plan(tab).board }
  expect urgent
    == before.board.stars.map(square => "w{square} {before.cost(square)} {after.cost(square)}")
  var expected = List<Text>()
  for rise in reverse 1..words.size {
    for square in words {
      (from, to) = (before.way_to(square).waits, after.way_to(square).waits)
      if to - from == rise {
        expected.push("w{square} +{rise} {from} → {wording.waits(to)}")
      }
    }
  }

  expect delays == expected and count == wording.delayed(expected.size)
}

fn Sample.cost(self, square: Int) -> Text {
  "{wording.waits(@way_to(square).waits)}, {wording.time(@ms(Line { squares: [square], times: 1 }))}"
}

test "all that's said of the best suggestion is true of the plan that it leaves" {
  set_time_limit(120s)
  before = sample_from(each(0..sample_count), each(Passes.all))
  tab = before.open()
  show_suggestions(tab)
  title = tab.texts(css(".suggestion h3")).last() else panic("nothing was suggested")
  (saving, hint) = (tab.texts(css(".saving b")).last(), tab.texts(css(".suggestion .hint")).last())
  tab.click("Compare: {title}")
  (captions, rows) = (tab.texts(css("figcaption > *")), tab.texts(css("dialog tbody tr")))
  tab.click(css("dialog .primary"))

  saved = saved_plan(tab)
  after = Sample { ..before, board: saved.board }
  expect after.board.grid == before.board.grid and after.day_steps().0 < before.day_steps().0
  expect saving == "Saves {wording.time(before.day_ms() - after.day_ms())} a day"
  expect captions == before.caption("Now") + after.caption("Suggested")

  slower = before.lines.filter(line => after.ms(line) > before.ms(line))
  drawback = if slower.is_empty() {
    "No phrase gets slower."
  } else {
    "Slows down {wording.some_of(slower.map(line => names(line.squares)))}."
  }

  expect (hint else "").ends_with(drawback)
  expect rows == before.lines.map(line => {
    times = "{wording.time(before.ms(line))}{if slower.has(line) { " slower" } else { "" }} {wording.time(after.ms(line))}"
    "{names(line.squares)} ×{line.times} {times}"
  })
}

fn Sample.caption(self, title: Str) -> List<Text> {
  (waits, presses) = @day_steps()
  slowest = @board.grid.filled().map(square => @way_to(square).waits).max() else 0
  [
    "{title}: {wording.time(@day_ms())} a day",
    "{wording.waits(waits)} and {wording.presses(presses)}. The slowest word takes {wording.waits(slowest)}.",
  ]
}
