import ./editing { lost_stars, with_grid, with_word }
import ./grid { Grid }
import ./helpers { small_board }
import ./patterns { Pattern }
import ./word { Word }

const pool: List<Text> = ["I", "want", "go", "more", "stop", "help", "yes", "no"]

type Name = Int where 0 <= it < 8
type Color = Int where 0 <= it < 5

type Step =
  | star(Name, Bool)
  | lock(Color, Bool)
  | paint(Name, Color)
  | put_first(Color)
  | start_from(Pattern)
  | retype([Name?; 9])
  | add(Name)

fn square_of(grid: Grid, name: Str) -> Int? {
  grid.squares.find_where(square => square?.text == name)
}

// A name that's drawn twice leaves a gap the second time.
fn grid_from(drawn: [Name?]) -> Grid? {
  squares = List.filled_by(drawn.size, at => {
    if drawn[at] is some(name) and not drawn[..at].has(name) {
      Word.parse(pool[name])
    } else {
      none
    }
  })

  if squares.all(square => square is none) { none } else { Grid { columns: 3, squares } }
}

// Whether one of a group's words is on the new grid, or has had a new word typed over it.
fn outlasts(board: Board, paint: Paint, grid: Grid) -> Bool {
  board.grid.filled().any(was => {
    is_typed_over = grid.has_word(was) and square_of(board.grid, grid.word(was).text) is none
    board.paints[was] == paint
      and (is_typed_over or square_of(grid, board.grid.word(was).text) is not none)
  })
}

test "through any changes, a star stays with its word and a lock with its group" (
  steps: List<Step>,
) {
  var board = small_board().protecting([2, 5], [:green, :blue])
  var stars: List<Text> = ["go", "stop"], locks: List<Paint> = [:green, :blue]
  for step in steps {
    match step {
      :star(name, is_urgent) => if square_of(board.grid, pool[name]) is some(square) {
        board = board.with_stars([square], is_urgent)
        stars.retain(word => word != pool[name])
        if is_urgent { stars.push(pool[name]) }
      }
      :lock(color, is_locked) => {
        board = board.with_lock(Paint.all[color], is_locked)
        locks.retain(paint => paint != Paint.all[color])
        if is_locked { locks.push(Paint.all[color]) }
      }
      :paint(name, color) => if square_of(board.grid, pool[name]) is some(square) {
        board = board.painted([square], Paint.all[color])
      }
      :put_first(color) => board = board.reordered([Paint.all[color]] + board.order)
      :start_from(pattern) => (board, locks) = (pattern.regroup(board), [])
      :retype(drawn) => if grid_from(drawn) is some(grid) {
        expect lost_stars(board, grid).sorted()
          == stars.filter(word => square_of(grid, word) is none).sorted()
        locks.retain(paint => outlasts(board, paint, grid))
        board = with_grid(board, grid)
      }
      :add(name) => if with_word(board, Word { text: pool[name] }) is some(added) {
        expect locks.all(paint => is_unchanged(board, added, paint))
        board = added
      }
    }

    stars.retain(word => square_of(board.grid, word) is not none)
    locks.retain(paint => board.grid.filled().any(square => board.paints[square] == paint))
    expect board.stars.map(square => board.grid.word(square).text).sorted() == stars.sorted()
    expect board.locks == locks.sorted_by(paint => Int(paint))
  }
}

fn is_unchanged(before: Board, after: Board, paint: Paint) -> Bool {
  turn = before.turn_of(paint) - 1
  Layout(after).groups[turn] == Layout(before).groups[turn]
}
