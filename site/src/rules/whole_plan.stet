// All that a parent has made, and when a suggestion or another plan may take its place.
import json { Json }
import ./board { Board }
import ./example
import ./layout { Layout }
import ./offer { Offer }
import ./phrases { read_phrases }
import ./protection { spares_locked_groups, spares_urgent_words }
import ./steps { Pace }
import ./tally { ms_in_a_day, over_a_day }

// `phrases` is kept as it was typed, since what its words mean depends on the board.
pub data Plan { board: Board, phrases: Text, pace: Pace = Pace {} }
pub Plan is Json

// An offer only holds for the board, the phrases and the pace that it was made for, and another tab
// may have changed any of them since it was drawn.
pub fn Plan.accept(edit self, offer: Offer) -> Bool {
  spec phrases = read_phrases(old @phrases, old @board.grid)
  claim result
    == (offer.before == old @board and offer.phrases == phrases and offer.pace == old @pace)
  claim identical(self, Plan { ..old self, board: @board })
  claim @board == if result { offer.after } else { old @board }

  // Whatever it's offered, no word moves, and the plan's own phrases only ever get quicker.
  claim @board.grid == old @board.grid
  claim if result {
    over_a_day(Layout(@board), phrases, :waits) < over_a_day(Layout(old @board), phrases, :waits)
      and ms_in_a_day(Layout(@board), phrases, @pace)
        < ms_in_a_day(Layout(old @board), phrases, @pace)
  }

  // Nor does it lose a star or a lock, slow an urgent word, or change a locked group.
  claim @board.stars == old @board.stars and @board.locks == old @board.locks
  claim spares_urgent_words(old @board, @board, @pace) and spares_locked_groups(old @board, @board)

  if offer.phrases != read_phrases(@phrases, @board.grid) { return false }
  if offer.before != @board or offer.pace != @pace { return false }
  @board = copy offer.after
  true
}

pub fn example_plan() -> Plan { Plan { board: example.board(), phrases: example.phrases } }

// What can take the place of a parent's plan.
pub type Replacement = example | file(Plan) | new_board(Board)

// The example's phrases go with its board, since they aren't what this child says.
pub fn Plan.replaced_by(self, replacement: Replacement) -> Plan {
  match replacement {
    :example => example_plan()
    :file(opened) => copy opened
    :new_board(board) => Plan {
      board,
      phrases: if @phrases == example.phrases { "" } else { @phrases },
      pace: @pace,
    }
  }
}

// `agreed` is the plan that the parent has agreed to lose. Returns false if they have to be asked.
pub fn Plan.replace(edit self, replacement: Replacement, agreed: read Plan?) -> Bool {
  spec after = (old self).replaced_by(replacement)
  claim result == (old self == example_plan() or old self == after or agreed == old self)
  claim self == if result { after } else { old self }

  // Whatever replaces it, a parent's own plan is lost only if they agreed to lose that very plan.
  claim self == old self or old self == example_plan() or agreed == old self

  replaced = @replaced_by(replacement)
  if self != example_plan() and self != replaced and agreed != self { return false }
  self = replaced
  true
}
