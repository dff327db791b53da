// Adds up what phrases cost on a board.
import ./layout { Layout, Route, count }
import ./phrases { Part, Phrase, squares_of }
import ./steps { Pace, Passes, Steps }

// `if_missed` is what it would add to miss every one of the `planned` turns once.
pub data Tally { planned: Steps = Steps {}, if_missed: Steps = Steps {} }

pub fn Tally.ms(self, pace: Pace) -> Int {
  claim result == pace.exact_ms(@planned.halves(), @if_missed.halves())

  pace.ms_for(@planned, if_missed: @if_missed)
}

// The cost of taking each of these routes once.
fn tally_of(routes: [Route], passes: Passes) -> Tally {
  claim result.planned == count(routes)
  claim result.if_missed.waits == routes.sum(route => route.if_missed(passes).waits)
  claim result.if_missed.presses == routes.sum(route => route.if_missed(passes).presses)

  var if_missed = Steps {}
  for route in routes { if_missed = if_missed.plus(route.if_missed(passes)) }

  Tally { planned: count(routes), if_missed }
}

// The most that one missed turn can add to a phrase.
pub fn worst_miss(routes: [Route], passes: Passes) -> Steps {
  // No miss takes longer, whichever word it's in.
  claim every route in routes {
    route.group_miss().halves() <= result.halves()
      and route.word_miss(passes).halves() <= result.halves()
  }

  // It's a miss that can really happen.
  claim if routes.is_empty() {
    result == Steps {}
  } else {
    any route in routes {
      result == route.group_miss() or result == route.word_miss(passes)
    }
  }

  misses = routes.flat_map(route => [route.group_miss(), route.word_miss(passes)])
  misses.max_by(miss => (miss.waits, miss.presses)) else Steps {}
}

// The cost of saying a phrase once.
pub fn phrase_tally(layout: Layout, phrase: Phrase, passes: Passes) -> Tally {
  // This is the count that a trial is held to.
  claim result.planned == count(layout.routes(phrase.squares()))
  claim result.planned.waits == over_a_phrase(layout, phrase, :waits)
  claim result.planned.presses == over_a_phrase(layout, phrase, :presses)
  claim result.if_missed.waits == over_a_phrase(layout, phrase, :missed_waits(passes))
  claim result.if_missed.presses == over_a_phrase(layout, phrase, :missed_presses(passes))

  routes = layout.routes(phrase.squares())
  prove every figure: Figure {
    routes.sum(route => figure.of(route)) == over_a_phrase(layout, phrase, figure)
  } by {
    only_squares_count(layout, phrase.parts, routes, figure)
  }

  tally_of(routes, passes)
}

pub fn word_waits(layout: Layout, square: Int) -> Int {
  require layout.has(square)
  claim result == for_square(layout, square, :waits)

  layout.route(square).steps().waits
}

// A word's time as a phrase by itself.
pub fn word_ms(layout: Layout, square: Int, pace: Pace) -> Int {
  require layout.has(square)
  claim result == ms_for_word(layout, square, pace)

  route = layout.route(square)
  pace.ms_for(route.steps(), if_missed: route.if_missed(pace.passes))
}

// The cost of a day, in which each phrase is said as often as it says.
pub fn daily_tally(layout: Layout, phrases: [Phrase], passes: Passes) -> Tally {
  claim result.is_day_of(layout, phrases, passes)

  var total = Tally {}
  for phrase in phrases {
    once = phrase_tally(layout, phrase, passes)
    total.planned = total.planned.plus(once.planned.times(phrase.times))
    total.if_missed = total.if_missed.plus(once.if_missed.times(phrase.times))
  }

  total
}

// The four numbers that a time is made of.
pub type Figure = waits | presses | missed_waits(Passes) | missed_presses(Passes)

spec fn Figure.of(self, route: Route) -> Int {
  match self {
    :waits => route.steps().waits
    :presses => route.steps().presses
    :missed_waits(passes) => route.if_missed(passes).waits
    :missed_presses(passes) => route.if_missed(passes).presses
  }
}

pub spec fn for_square(layout: Layout, square: Int, figure: Figure) -> Int {
  if layout.has(square) { figure.of(layout.route(square)) } else { 0 }
}

// A word that isn't on the board counts for nothing.
spec fn over_a_phrase(layout: Layout, phrase: Phrase, figure: Figure) -> Int {
  phrase.parts.sum(part => if part is :square(square) {
    for_square(layout, square, figure)
  } else {
    0
  })
}

pub spec fn over_a_day(layout: Layout, phrases: [Phrase], figure: Figure) -> Int {
  phrases.sum(phrase => phrase.times * over_a_phrase(layout, phrase, figure))
}

pub spec fn Tally.is_day_of(self, layout: Layout, phrases: [Phrase], passes: Passes) -> Bool {
  @planned.waits == over_a_day(layout, phrases, :waits)
    and @planned.presses == over_a_day(layout, phrases, :presses)
    and @if_missed.waits == over_a_day(layout, phrases, :missed_waits(passes))
    and @if_missed.presses == over_a_day(layout, phrases, :missed_presses(passes))
}

// A wait is two half steps, and a press is one.
pub spec fn ms_for_once(layout: Layout, phrase: Phrase, pace: Pace) -> Int {
  pace.exact_ms(
    2 * over_a_phrase(layout, phrase, :waits) + over_a_phrase(layout, phrase, :presses),
    2 * over_a_phrase(layout, phrase, :missed_waits(pace.passes))
      + over_a_phrase(layout, phrase, :missed_presses(pace.passes)),
  )
}

pub spec fn ms_for_word(layout: Layout, square: Int, pace: Pace) -> Int {
  pace.exact_ms(
    2 * for_square(layout, square, :waits) + for_square(layout, square, :presses),
    2 * for_square(layout, square, :missed_waits(pace.passes))
      + for_square(layout, square, :missed_presses(pace.passes)),
  )
}

pub proof fn a_word_is_timed_as_a_phrase(layout: Layout, square: Int, phrase: Phrase, pace: Pace) {
  require phrase.parts == [:square(square)]
  claim ms_for_word(layout, square, pace) == ms_for_once(layout, phrase, pace)
}

pub spec fn ms_in_a_day(layout: Layout, phrases: [Phrase], pace: Pace) -> Int {
  pace.exact_ms(
    2 * over_a_day(layout, phrases, :waits) + over_a_day(layout, phrases, :presses),
    2 * over_a_day(layout, phrases, :missed_waits(pace.passes))
      + over_a_day(layout, phrases, :missed_presses(pace.passes)),
  )
}

proof fn only_squares_count(layout: Layout, parts: [Part], routes: [Route], figure: Figure) {
  spec squares = squares_of(parts)

  require routes.size == squares.size
  require every i, square in squares { layout.has(square) and routes[i] == layout.route(square) }

  claim routes.sum(route => figure.of(route)) == parts.sum(part => if part is :square(square) {
    for_square(layout, square, figure)
  } else {
    0
  })

  last = parts.last() else return
  only_squares_count(
    layout,
    parts[..parts.size - 1],
    if last is :square(_) { routes[..routes.size - 1] } else { routes },
    figure,
  )
}
