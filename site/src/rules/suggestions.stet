// The regroupings to suggest, from the smallest change to the largest.
import ./annealing { anneal, with_familiar_colors }
import ./board { Board }
import ./goal { Goal }
import ./nudges { improve_one_word, improve_order, improve_words_together }
import ./offer { Offer }
import ./patterns { Pattern }
import ./phrases { Phrase }
import ./plain_search { PlainSearch }
import ./protected_search { ProtectedSearch }
import ./search { Search }
import ./sketch { Sketch }
import ./steps { Pace }

const few_words = 3

pub table Idea | title: Str {
  new_order    | "Change only the order"
  few_words    | "Repaint a few words"
  patches      | "Repaint in patches"
  anything     | "Repaint freely"
}

pub data Proposal { idea: Idea, board: Board }
pub data Suggestion { key idea: Idea, offer: Offer }

pub fn propose(idea: Idea, board: Board, phrases: [Phrase], pace: Pace) -> Proposal {
  goal = Goal(board, phrases, pace)
  sketch = if board.is_protected() {
    sketch_for(idea, ProtectedSearch(goal, board), board)
  } else {
    sketch_for(idea, PlainSearch { goal }, board)
  }

  Proposal { idea, board: sketch.board(board) }
}

fn sketch_for<S: Search>(idea: Idea, search: S, board: Board) -> Sketch {
  original = search.goal().original
  sketch = match idea {
    :new_order => improve_order(search, original)
    :few_words => search.repaint_a_few(few_words)
    :patches => repaint_in_patches(search, board)
    :anything => with_familiar_colors(search, anneal(search, original))
  }

  search.as_scored(sketch)
}

// A larger change is only worth showing if it saves more time than each smaller one.
pub fn worth_showing(
  proposals: [Proposal],
  board: Board,
  phrases: List<Phrase>,
  pace: Pace,
) -> List<Suggestion> {
  // Every offer was checked against this board, these phrases and this pace.
  claim every shown in result {
    shown.offer.before == board and shown.offer.phrases == phrases and shown.offer.pace == pace
  }

  // Each is shown under the title that it was proposed for.
  claim every shown in result {
    any proposal in proposals {
      shown.idea == proposal.idea and shown.offer.after == proposal.board
    }
  }

  // The page says that nothing was found only if nothing passed the check.
  claim if result.is_empty() {
    every proposal in proposals { Offer.check(board, proposal.board, phrases, pace) is none }
  }

  var shown = List<Suggestion>(), most_saved = 0
  for at, proposal in proposals {
    invariant if shown.is_empty() {
      most_saved == 0
        and every done in proposals[..at] { Offer.check(board, done.board, phrases, pace) is none }
    }

    offer = Offer.check(board, proposal.board, phrases, pace) else continue
    if offer.ms_saved() <= most_saved { continue }
    most_saved = offer.ms_saved()
    shown.push(Suggestion { idea: proposal.idea, offer })
  }

  shown
}

// If the board's own groups are scattered, this starts from its rows. A locked group stays as it
// is.
fn repaint_in_patches<S: Search>(search: S, board: Board) -> Sketch {
  goal = search.goal()
  is_joined = goal.free_paints.all(paint => {
    goal.neighbors.are_joined(goal.words, goal.original.paints, paint)
  })

  start = if is_joined {
    goal.original
  } else if board.locks.is_empty() {
    Sketch.of(Pattern.rows.apply(board.grid))
  } else {
    rows_around_locks(goal, board) else return goal.original
  }

  with_familiar_colors(search, anneal(search, start, stays_joined: true))
}

// Returns none if the locked groups cut the board into more pieces than there are paints for.
fn rows_around_locks(goal: Goal, board: Board) -> Sketch? {
  pieces = try goal.neighbors.row_pieces(goal.free_words, board.grid.columns, goal.free_paints.size)
  var sketch = goal.original
  for at, piece in pieces {
    for square in piece { sketch.paints[square] = goal.free_paints[at] }
  }

  sketch
}
