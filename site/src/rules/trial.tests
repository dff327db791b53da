import ./board { Paint }
import ./grid { Columns }
import ./helpers { board_from, small_board }

// Plays "w" as a wait, and "p" as a press.
fn played(wanted: [Int], moves: Str, passes: Passes = :once) -> Trial {
  var trial = Trial(Layout(small_board()), passes, wanted)
  for move in moves.bytes {
    if move == 'p' { _ = trial.press() } else { trial.wait() }
  }

  trial
}

test "a phrase is said by pressing on each turn" {
  trial = played([1, 5, 6], "pwpwpwpwwp")
  expect trial.is_finished() and trial.said == [1, 5, 6]
  expect trial.taken == Steps { waits: 5, presses: 5 }
  expect (trial.misses, trial.strays) == (0, 0)
}

test "a missed group comes round again" {
  trial = played([5], "wwwwpwp")
  expect trial.is_finished() and trial.misses == 1
  expect trial.lost == Steps { waits: 3, presses: 0 }
}

test "after a missed word, its group has to be chosen again" {
  trial = played([5], "wpwwwpwp")
  expect trial.is_finished() and trial.misses == 1
  expect trial.lost == Steps { waits: 3, presses: 1 }
}

test "going through twice, a missed word comes round again with no press" {
  trial = played([5], "wpwwwp", passes: :twice)
  expect trial.is_finished() and trial.misses == 1
  expect trial.lost == Steps { waits: 2, presses: 0 }
}

test "after a word is missed in both passes, its group has to be chosen again" {
  trial = played([5], "wpwwwwwpwp", passes: :twice)
  expect trial.is_finished() and trial.misses == 2
  expect trial.lost == Steps { waits: 2 + 3, presses: 1 }
}

test "a wrong word is said, and the wanted one is still wanted" {
  trial = played([5], "pp")
  expect trial.said == [0] and trial.strays == 2 and not trial.is_finished()
  expect played([5], "ppwpwp").is_finished()
}

test "a wrong group can be waited out" { expect played([5], "pwwwwpwp").said == [5] }

test "a group that's waited out lights its words once for each pass" {
  (passes, seen) = each<(Passes, List<Int>)>((:once, [2, 5]), (:twice, [2, 5, 2, 5]))
  var trial = played([6], "w", passes: passes)
  expect trial.wait_out_group() == seen
}

test "nothing counts once the phrase has been said" {
  expect played([0], "ppwpwwp").taken == Steps { waits: 0, presses: 2 }
}

test "with nothing wanted, the child can keep talking" {
  trial = played([], "ppwwp")
  expect trial.said == [0, 6] and not trial.is_finished()
}

// This child sees only what's lit, and knows nothing of routes.
test "a child who watches the light finishes in the counted steps" (
  columns: Columns,
  squares: List<Paint?>,
  order: List<Paint>,
  picks: List<u8>,
  blinks: List<Bool>,
  passes: Passes,
) {
  board = board_from(columns, squares, order)
  filled = board.grid.filled()
  wanted = [0] + picks.map(pick => filled[Int(pick) % filled.size])
  var trial = Trial(Layout(board), passes, wanted), turns = 0, missed = 0
  while not trial.is_finished() {
    if not trial.scanner.lit().has(wanted[trial.said.size]) {
      trial.wait()
      continue
    }

    if blinks.get(turns) == true {
      trial.wait()
      missed += 1
    } else {
      _ = trial.press()
    }

    turns += 1
  }

  expect trial.said == wanted and trial.misses == missed
  expect trial.taken == count(Layout(board).routes(wanted)).plus(trial.lost)
}
