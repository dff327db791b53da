import ./board { Paint }
import ./helpers { board_from }
import ./phrases { read_phrases }
import ./plain_search { PlainSearch }
import ./protection { keeps_protection }

type Few = Int where 0 <= it < 4
type Square = Int where 0 <= it < 8

fn orders_of(paints: [Paint]) -> List<List<Paint>> {
  if paints.is_empty() { return [[]] }
  paints.flat_map(
    last => orders_of(paints.filter(paint => paint != last)).map(rest => rest + [last])
  )
}

test "the order that's worked out is the best of all that keep the stars and locks, if any does" (
  paints: [Few; 8],
  star: Square,
  more_stars: List<Square>,
  lock: Few?,
  repainted: [(Square, Few); 2],
  uses: [u8; 8],
  pace: Pace,
) {
  set_time_limit(120s)
  before = board_from(3, paints.map(paint => some(Paint.all[paint])), [])
    .protecting([star] + more_stars, if lock is some(paint) { [Paint.all[paint]] } else { [] })
  var after = copy before
  for (square, paint) in repainted {
    if not before.locks.has(before.paints[square]) and not before.locks.has(Paint.all[paint]) {
      after = after.painted([square], Paint.all[paint])
    }
  }

  text = List.filled_by(8, square => "w{square} x{Int(uses[square]) + 1}").join("\n")
  goal = Goal(before, read_phrases(text, before.grid), pace)
  allowed = orders_of(after.order).map(order => after.reordered(order)).filter(board => {
    keeps_protection(before, board, pace)
      and Layout(board).longest_wait() <= Layout(before).longest_wait()
  })

  (search, plain) = (ProtectedSearch(goal, before), PlainSearch { goal })
  score = search.score(Sketch.of(after))
  expect (score.overrun == 0) == not allowed.is_empty()
  least = allowed.map(board => plain.score(Sketch.of(board)).cost).min() else return
  expect (score.cost - least).abs() < 1e-6
  expect allowed.has(search.as_scored(Sketch.of(after)).board(before))
}
