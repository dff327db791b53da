// One try at saying a phrase with the switch. It tallies what really happens, and its claims tie
// that to the count that was made beforehand.
import ./layout { Layout, Route, count }
import ./scanner { Highlight, Scanner }
import ./steps { Passes, Steps }

// `done` of the `wanted` squares have been said. `taken` is every step so far, and `lost` is what
// the `misses` were expected to cost. A stray is a press on the wrong group or the wrong word.
// With nothing `wanted`, the child just talks, and the trial never finishes.
pub type Trial {
  pub readonly scanner: Scanner,
  pub readonly wanted: List<Int>,
  pub readonly routes: List<Route>,
  pub readonly done: Size = 0,
  pub readonly said: List<Int> = [],
  pub readonly taken: Steps = Steps {},
  pub readonly lost: Steps = Steps {},
  pub readonly misses: Size = 0,
  pub readonly strays: Size = 0,
}
  // A try never changes its phrase, its board, its passes or its count.
  claim every method {
    @wanted == old @wanted
      and @routes == old @routes
      and @scanner.layout == old @scanner.layout
      and @scanner.passes == old @scanner.passes
  }
  claim @done <= @wanted.size and @routes.size == @wanted.size
  claim every i, square in @wanted { @scanner.layout.leads_to(@routes[i], square) }
  claim if @misses == 0 { @lost == Steps {} }
  claim if @strays == 0 { @said == @wanted[..@done] }
  // One miss is in a first pass, and so costs what the plan says for the child's own setting.
  claim if @strays == 0 and @misses == 1 {
    any route in @routes {
      @lost == route.group_miss() or @lost == route.word_miss(@scanner.passes)
    }
  }
  claim if @strays == 0 and @misses == 0 and @scanner.highlight is :word(_, place, passes_left) {
    @done < @wanted.size and place <= @routes[@done].place and passes_left == @scanner.passes
  }
  // A finished trial took exactly the counted steps, plus the counted cost of each missed turn.
  claim if @strays == 0 and 0 < @done == @wanted.size {
    @taken.waits == @routes.sum(route => route.steps().waits) + @lost.waits
      and @taken.presses == @routes.sum(route => route.steps().presses) + @lost.presses
  }
  // Until then, the same is true of the steps that have been taken and those that are still to go.
  claim if @strays == 0 and @done < @wanted.size {
    is_on_course(@scanner.highlight, @routes[@done])
      and @taken.waits + waits_to_go(@scanner.highlight, @routes[@done])
        == @routes[..@done + 1].sum(route => route.steps().waits) + @lost.waits
      and @taken.presses + presses_to_go(@scanner.highlight, @routes[@done])
        == @routes[..@done + 1].sum(route => route.steps().presses) + @lost.presses
  }

spec fn is_on_course(highlight: Highlight, route: Route) -> Bool {
  if highlight is :word(group, _, _) { group == route.group and not route.is_direct() }
}

spec fn waits_to_go(highlight: Highlight, route: Route) -> Int {
  match highlight {
    :group(group) if group <= route.group => route.group - group + route.place
    :group(group) => route.group_count - group + route.group + route.place
    :word(_, place, _) if place <= route.place => route.place - place
    :word(_, place, :twice) => route.group_size - place + route.place
    :word(_, place, :once) => route.group_size - place + route.group + route.place
  }
}

spec fn presses_to_go(highlight: Highlight, route: Route) -> Int {
  match highlight {
    :group(_) => if route.is_direct() { 1 } else { 2 }
    :word(_, place, :once) if place > route.place => 2
    :word(_, _, _) => 1
  }
}

pub fn Trial.new(layout: Layout, passes: Passes, wanted: [Int]) -> Trial {
  require every square in wanted { layout.has(square) }
  claim result.wanted == wanted and result.routes == layout.routes(wanted)
  claim result.scanner.layout == layout and result.scanner.highlight == :group(0)
  claim result.scanner.passes == passes
  claim result.taken == Steps {}
    and result.said.is_empty()
    and result.misses == 0
    and result.strays == 0

  Trial { scanner: Scanner(layout, passes), wanted, routes: layout.routes(wanted) }
}

pub fn Trial.is_finished(self) -> Bool { 0 < @done == @wanted.size }

// Whether this is the moment to press.
pub fn Trial.is_turn(self) -> Bool {
  // It's a turn just when the next word is lit, by itself or with its group.
  claim result == (@done < @wanted.size and @scanner.lit().has(@wanted[@done]))

  route = @routes.get(@done) else return false
  match @scanner.highlight {
    :group(group) => group == route.group
    :word(group, place, _) => group == route.group and place == route.place
  }
}

// A step's time has passed without a press.
pub fn Trial.wait(edit self) {
  claim @taken.waits == old @taken.waits + if (old self).is_finished() { 0 } else { 1 }
  claim @misses == old @misses + if (old self).is_turn() { 1 } else { 0 }
  claim @strays == old @strays
  claim @said == old @said and @done == old @done and @taken.presses == old @taken.presses

  // A miss costs what the plan says for that kind of turn.
  claim @lost
    == if not (old self).is_turn() {
      old @lost
    } else if old @scanner.highlight is :word(_, _, passes_left) {
      (old @lost).plus(@routes[@done].word_miss(passes_left))
    } else {
      (old @lost).plus(@routes[@done].group_miss())
    }

  if @is_finished() { return }
  if @is_turn() {
    route = @routes[@done]
    cost = match @scanner.highlight {
      :group(_) => route.group_miss()
      :word(_, _, passes_left) => route.word_miss(passes_left)
    }

    @lost = @lost.plus(cost)
    @misses += 1
  }

  @scanner.move_on()
  @taken.waits += 1
}

// Returns the square whose word was said, if there was one.
pub fn Trial.press(edit self) -> Int? {
  claim @taken.presses == old @taken.presses + if (old self).is_finished() { 0 } else { 1 }
  claim if (old self).is_turn() { @strays == old @strays }
  claim @misses == old @misses
  claim @lost == old @lost and @taken.waits == old @taken.waits

  // A word is only ever said by a press while it alone is lit, even after a stray.
  claim if result is some(square) {
    (old @scanner).lit() == [square] and @said == old @said + [square]
  } else {
    @said == old @said
  }

  // Inside a group, in either pass, a press always says a word. Then the scan starts over.
  claim if not (old self).is_finished() and old @scanner.highlight is :word(_, _, _) {
    result is not none
  }

  claim if result is not none { @scanner.highlight == :group(0) }

  if @is_finished() { return none }
  is_turn = @is_turn()
  if not is_turn { @strays += 1 }
  @taken.presses += 1

  square = try @scanner.press()
  @said.push(square)
  if is_turn { @done += 1 }
  square
}

// A child who sees only the light, and presses whenever her next word is in it, does finish, and in
// the counted steps. The page never calls this.
pub fn said_attentively(layout: Layout, passes: Passes, wanted: [Int]) -> Trial {
  require not wanted.is_empty() and every square in wanted { layout.has(square) }
  claim terminates
  claim result.is_finished() and result.said == wanted
  claim result.taken == count(layout.routes(wanted))

  var trial = Trial(layout, passes, wanted)
  while not trial.is_finished() {
    invariant trial.misses == 0 and trial.strays == 0
    decreases (wanted.size - trial.done, trial.steps_to_go())

    if trial.scanner.lit().has(wanted[trial.done]) { _ = trial.press() } else { trial.wait() }
  }

  trial
}

// Opens the lit group, whether or not it's the right one, and presses nothing more. Returns all
// that's lit until the scan leaves it. The page never calls this.
pub fn Trial.wait_out_group(edit self) -> List<Int> {
  require not @is_finished() and @scanner.highlight is :group(_) and @scanner.lit().size > 1
  spec words = (old @scanner).lit()
  claim terminates
  claim result == if @scanner.passes == :twice { words + words } else { words }
  claim @scanner.highlight == :group(0)

  // Each has one step, with no pause between the passes.
  claim @taken.waits == old @taken.waits + result.size

  _ = @press()
  var seen = List<Int>()
  while @scanner.highlight is :word(_, _, _) {
    invariant not @is_finished() and @taken.waits == old @taken.waits + seen.size
    invariant match @scanner.highlight {
      :word(group, place, passes_left) => old @scanner.highlight == :group(group)
        and (passes_left == :once or @scanner.passes == :twice)
        and seen
          == if passes_left == @scanner.passes { words[..place] } else { words + words[..place] }
      :group(group) => group == 0
        and seen == if @scanner.passes == :twice { words + words } else { words }
    }

    decreases 2 * words.size - seen.size

    seen.extend(@scanner.lit())
    @wait()
  }

  seen
}

spec fn Trial.steps_to_go(self) -> Int {
  route = @routes.get(@done) else return 0
  waits_to_go(@scanner.highlight, route) + presses_to_go(@scanner.highlight, route)
}
