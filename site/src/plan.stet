// What follows from the saved plan, and the changes that a parent can make to it.
import ./notices
import ./rules/board { Board, Paint }
import ./rules/editing { find_again, with_grid, with_word }
import ./rules/example
import ./rules/grid { Grid }
import ./rules/layout { Layout }
import ./rules/offer { Offer }
import ./rules/patterns { Pattern }
import ./rules/phrases { read_phrases }
import ./rules/steps { Pace, Passes }
import ./rules/tally { daily_tally }
import ./rules/whole_plan { Plan, Replacement }
import ./rules/word { Word }
import ./saving

pub live whole = saving.current
pub live board = @whole.board
pub live pace = @whole.pace
pub live passes = @pace.passes
pub live typed_phrases = @whole.phrases
pub live grid = @board.grid
pub live has_example_words = @grid == example.board().grid
pub live layout = Layout(@board)
pub live phrases = read_phrases(@typed_phrases, @grid)
pub live day = daily_tally(@layout, @phrases, @passes)

// Returns false, and changes nothing, if the parent has to be asked.
pub fn replace(replacement: Replacement, agreed: read Plan? = none) -> Bool {
  saving.catch_up()

  // The example only stands in for a plan that can't be read.
  if saving.is_unreadable and agreed != @whole and @whole.replaced_by(replacement) != @whole {
    return false
  }

  saving.change(plan => plan.replace(replacement, agreed))
}

pub fn set_words(grid: Grid) { change_board(board => with_grid(board, grid)) }

pub fn set_phrases(text: Text) { saving.change(plan => plan.phrases = copy text) }

pub fn add_word(word: Word) {
  change_board(board => with_word(board, word) else copy board)
}

pub fn paint(squares: [Int], brush: Paint) { change_board(board => board.painted(squares, brush)) }

// A star is for the word that the parent saw, which another tab may have moved since.
pub fn set_urgent(squares: [Int], is_urgent: Bool) {
  seen = copy @grid
  words = squares.filter(square => seen.has_word(square))
  saving.change(plan => {
    plan.board = plan.board.with_stars(find_again(seen, words, plan.board.grid), is_urgent)
  })
}

pub fn set_locked(paint: Paint, is_locked: Bool) {
  saving.change(plan => plan.board = plan.board.with_lock(paint, is_locked))
}

pub fn reorder(order: [Paint]) { change_board(board => board.reordered(order)) }

pub fn use_pattern(pattern: Pattern) {
  before = swap_board(board => pattern.regroup(board))
  notices.tell_of_change(before, @board, cleared_locks: before.locks)
}

// Returns false if the offer is out of date.
pub fn accept(offer: Offer) -> Bool { saving.change(plan => plan.accept(offer)) }

pub fn change_pace(adjust: pure fn(edit Pace)) { saving.slide(plan => adjust(edit plan.pace)) }

// Unlike a slider's changes, each of these is a step to undo.
pub fn set_passes(passes: Passes) { saving.change(plan => plan.pace.passes = passes) }

// Saves a parent's own change to the words or the groups, and tells them what it has cost.
fn change_board(changed: pure fn(Board) -> Board) {
  before = swap_board(changed)
  notices.tell_of_change(before, @board)
}

// Returns the board that was saved before, which may be newer than the one that this tab showed.
fn swap_board(changed: pure fn(Board) -> Board) -> Board {
  saving.change(plan => {
    was = copy plan.board
    plan.board = changed(was)
    was
  })
}
