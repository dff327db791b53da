// Adds up what phrases cost on a board.
import ./layout { Layout, Route, count }
import ./phrases { Phrase }
import ./steps { Pace, Steps }

// `if_missed` is what it would add to miss every one of the `planned` turns once.
pub data Tally { planned: Steps = Steps {}, if_missed: Steps = Steps {} }

pub fn Tally.ms(self, pace: Pace) -> Int { pace.ms_for(@planned, if_missed: @if_missed) }

// The cost of saying a phrase once.
pub fn tally_of(routes: [Route]) -> Tally {
  claim result.planned == count(routes)
  claim result.if_missed.waits == routes.sum(route => route.if_missed().waits)
  claim result.if_missed.presses == routes.sum(route => route.if_missed().presses)

  var if_missed = Steps {}
  for route in routes { if_missed = if_missed.plus(route.if_missed()) }

  Tally { planned: count(routes), if_missed }
}

// The most that one missed turn can add to a phrase.
pub fn worst_miss(routes: [Route]) -> Steps {
  // No miss takes longer, whichever word it's in.
  claim every route in routes {
    route.group_miss().halves() <= result.halves() and route.word_miss().halves() <= result.halves()
  }

  // It's a miss that can really happen.
  claim if routes.is_empty() {
    result == Steps {}
  } else {
    any route in routes { result == route.group_miss() or result == route.word_miss() }
  }

  misses = routes.flat_map(route => [route.group_miss(), route.word_miss()])
  misses.max_by(miss => (miss.waits, miss.presses)) else Steps {}
}

// The cost of a day, in which each phrase is said as often as it says.
pub fn daily_tally(layout: Layout, phrases: [Phrase]) -> Tally {
  claim result.planned.waits == phrases.sum(phrase => phrase.times * waits_for(layout, phrase))

  var total = Tally {}
  for phrase in phrases {
    once = tally_of(layout.routes(phrase.squares()))
    total.planned = total.planned.plus(once.planned.times(phrase.times))
    total.if_missed = total.if_missed.plus(once.if_missed.times(phrase.times))
  }

  total
}

pub fn waits_for(layout: Layout, phrase: Phrase) -> Int {
  count(layout.routes(phrase.squares())).waits
}
