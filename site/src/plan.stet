// The plan, which is saved in the browser, and what follows from it.
import storage
import extra/undo { History }
import ./notices
import ./rules/board { Board, Paint }
import ./rules/editing { find_again, with_grid, with_word }
import ./rules/example
import ./rules/grid { Grid }
import ./rules/layout { Layout }
import ./rules/offer { Offer }
import ./rules/patterns { Pattern }
import ./rules/phrases { read_phrases }
import ./rules/steps { Pace, Passes }
import ./rules/tally { daily_tally }
import ./rules/whole_plan { Plan, Replacement, example_plan }
import ./rules/word { Word }

var history = History<Plan>.new(max_steps: 200)

// A slider makes many changes as it's dragged, which are undone together.
var is_setting_pace = false

live saved =
  storage.slot("plan", example_plan(), shows_notice: false, on.outside_change: forget_history())

pub live whole = @saved.value
pub live is_unreadable = @saved.is_unreadable
pub live has_save_failed = @saved.has_failed
pub live board = @saved.value.board
pub live pace = @saved.value.pace
pub live passes = @pace.passes
pub live typed_phrases = @saved.value.phrases
pub live grid = @board.grid
pub live is_example = @grid == example.board().grid
pub live layout = Layout(@board)
pub live phrases = read_phrases(@typed_phrases, @grid)
pub live day = daily_tally(@layout, @phrases, @passes)
pub live can_undo = @history.can_undo()
pub live can_redo = @history.can_redo()

// A tab that was frozen in the background hasn't heard of what other tabs have saved.
pub fn catch_up() { @saved.read_again() }

// Returns false, and changes nothing, if the parent has to be asked.
pub fn replace(replacement: Replacement, agreed: read Plan? = none) -> Bool {
  catch_up()

  // The example only stands in for a plan that can't be read.
  if @is_unreadable and agreed != @whole and @whole.replaced_by(replacement) != @whole {
    return false
  }

  change(plan => plan.replace(replacement, agreed))
}

pub fn set_words(grid: Grid) { change_board(board => with_grid(board, grid)) }

pub fn set_phrases(text: Text) { change(plan => plan.phrases = copy text) }

pub fn add_word(word: Word) {
  change_board(board => with_word(board, word) else copy board)
}

pub fn paint(squares: [Int], brush: Paint) { change_board(board => board.painted(squares, brush)) }

// A star is for the word that the parent saw, which another tab may have moved since.
pub fn set_urgent(squares: [Int], is_urgent: Bool) {
  seen = copy @grid
  words = squares.filter(square => seen.has_word(square))
  change(plan => {
    plan.board = plan.board.with_stars(find_again(seen, words, plan.board.grid), is_urgent)
  })
}

pub fn set_locked(paint: Paint, is_locked: Bool) {
  change(plan => plan.board = plan.board.with_lock(paint, is_locked))
}

pub fn reorder(order: [Paint]) { change_board(board => board.reordered(order)) }

pub fn use_pattern(pattern: Pattern) {
  change_board(board => pattern.regroup(board), clears_locks: true)
}

// Returns false if the offer is out of date.
pub fn accept(offer: Offer) -> Bool { change(plan => plan.accept(offer)) }

pub fn change_pace(adjust: pure fn(edit Pace)) {
  catch_up()
  if @is_setting_pace {
    @saved.change(plan => adjust(edit plan.pace))
  } else {
    before = copy @pace
    change(plan => adjust(edit plan.pace))
    @is_setting_pace = @pace != before
  }
}

// Unlike a slider's changes, each of these is a step to undo.
pub fn set_passes(passes: Passes) { change(plan => plan.pace.passes = passes) }

pub fn undo() {
  catch_up()
  var plan = copy @saved.value
  if @history.undo(edit plan) { restore(plan) }
}

pub fn redo() {
  catch_up()
  var plan = copy @saved.value
  if @history.redo(edit plan) { restore(plan) }
}

fn restore(plan: Plan) {
  @saved.set(plan)
  @is_setting_pace = false
}

// Saves a parent's own change to the words or the groups, and tells them what it has cost.
fn change_board(changed: pure fn(Board) -> Board, clears_locks: Bool = false) {
  before = change(plan => {
    was = copy plan.board
    plan.board = changed(was)
    was
  })

  notices.tell_of_change(
    before,
    @board,
    cleared_locks: if clears_locks { before.locks } else { [] },
  )
}

// Saves a change as one step to undo.
fn change<R: Owned>(make_change: pure fn(edit Plan) -> R) -> R {
  (before, answer) = @saved.change(plan => (copy plan, make_change(edit plan)))

  if before != @saved.value { @history.record(before) }
  @is_setting_pace = false
  answer
}

// Undoing now would erase what another tab has done.
fn forget_history() {
  @history.clear()
  @is_setting_pace = false
}
