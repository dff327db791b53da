// A board as the highlight goes through it, and the way to each word. The counts and the trial
// both read this.
import ./board { Board, Paint }
import ./steps { Passes, Steps }

pub data Group { paint: Paint, squares: List<Int> }

// A word is at `place` in its `group`, and both count from 0.
pub data Route { group: Size, group_count: Size, place: Size, group_size: Size }
  where group < group_count and place < group_size

pub type Layout { pub readonly groups: List<Group> }
  claim @groups.size > 0
  claim every group in @groups { group.squares.size > 0 }
  // A group's words are scanned in reading order.
  claim every group in @groups {
    every later in 0..group.squares.size {
      every earlier in 0..later { group.squares[earlier] < group.squares[later] }
    }
  }
  // No word is in two groups, or in one group twice.
  claim every i, first in @groups {
    every j, second in @groups {
      every a, one in first.squares {
        every b, other in second.squares {
          if one == other { i == j and a == b }
        }
      }
    }
  }

pub fn Layout.new(board: Board) -> Layout {
  // Every word is in a group, and nothing else is.
  claim every square: Int { result.has(square) == board.grid.has_word(square) }

  // The groups are those that were painted, in the order that was chosen.
  claim result.groups.size == board.order.size
  claim every i, group in result.groups {
    group.paint == board.order[i]
      and every square in group.squares { board.paints[square] == group.paint }
  }

  Layout { groups: board.order.map(paint => Group { paint, squares: squares_in(board, paint) }) }
}

fn squares_in(board: Board, paint: Paint) -> List<Int> {
  claim every square: Int {
    result.has(square) == (board.grid.has_word(square) and board.paints[square] == paint)
  }

  claim every later in 0..result.size {
    every earlier in 0..later { result[earlier] < result[later] }
  }

  var squares = List<Int>()
  for square, painted in board.paints {
    if painted == paint and board.grid.has_word(square) { squares.push(square) }
  }

  squares
}

pub fn Layout.has(self, square: Int) -> Bool { @groups.any(group => group.squares.has(square)) }

pub spec fn Layout.leads_to(self, route: Route, square: Int) -> Bool {
  route.group_count == @groups.size
    and route.group_size == @groups[route.group].squares.size
    and @groups[route.group].squares[route.place] == square
}

pub fn Layout.route(self, square: Int) -> Route {
  require @has(square)
  claim @leads_to(result, square)

  for index, group in @groups {
    if group.squares.find(square) is some(place) {
      return Route {
        group: index,
        group_count: @groups.size,
        place,
        group_size: group.squares.size,
      }
    }
  }

  panic("every word is in a group")
}

// The waits for the word that's slowest to reach.
pub fn Layout.longest_wait(self) -> Int {
  claim every i, group in @groups { i + group.squares.size - 1 <= result }
  claim any i, group in @groups { i + group.squares.size - 1 == result }

  var longest = @groups[0].squares.size - 1
  for i, group in @groups { longest = max(longest, i + group.squares.size - 1) }

  longest
}

// A word that's alone in its group is said by the press that chooses the group.
pub fn Route.is_direct(self) -> Bool { @group_size == 1 }

pub fn Route.steps(self) -> Steps {
  Steps { waits: @group + @place, presses: if @is_direct() { 1 } else { 2 } }
}

// A group that was missed comes round again after all the others.
pub fn Route.group_miss(self) -> Steps { Steps { waits: @group_count } }

// A missed word comes round again if its group has another pass. Otherwise the scan starts over,
// and the group has to be chosen again. `passes_left` includes the one that it's missed in.
pub fn Route.word_miss(self, passes_left: Passes) -> Steps {
  if @is_direct() { return Steps {} }
  match passes_left {
    :once => Steps { waits: @group_size + @group, presses: 1 }
    :twice => Steps { waits: @group_size }
  }
}

// What it adds to miss each of the word's turns once.
pub fn Route.if_missed(self, passes: Passes) -> Steps {
  // That's a lap of the groups. Unless the word is alone, it's also the rest of its group and the
  // way back to it. With only one pass, that way is through the groups, and takes a press.
  spec rest_of_group = @group_size - @place
  spec way_back = if passes == :once { @group + @place } else { @place }
  claim result.waits == @group_count + if @group_size > 1 { rest_of_group + way_back } else { 0 }
  claim result.presses == if @group_size > 1 and passes == :once { 1 } else { 0 }

  @group_miss().plus(@word_miss(passes))
}

// The way to each word of a phrase. The scan starts over after every word, so they don't affect
// each other.
pub fn Layout.routes(self, squares: [Int]) -> List<Route> {
  require every square in squares { @has(square) }
  claim result.size == squares.size
  claim every i, square in squares { @leads_to(result[i], square) and result[i] == @route(square) }

  var routes = List<Route>()
  for square in squares { routes.push(@route(square)) }

  routes
}

// The count that the page shows for a phrase.
pub fn count(routes: [Route]) -> Steps {
  claim result.waits == routes.sum(route => route.steps().waits)
  claim result.presses == routes.sum(route => route.steps().presses)

  var steps = Steps {}
  for route in routes { steps = steps.plus(route.steps()) }

  steps
}
