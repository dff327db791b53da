import ./board { Paint }
import ./helpers { board_from }
import ./layout { Layout }
import ./patches { Neighbors }
import ./phrases { read_phrases }
import ./trial { Trial }
import ./typing { read_grid }

fn suggest(board: Board, text: Str, pace: Pace = Pace {}) -> List<Suggestion> {
  phrases = read_phrases(text, board.grid)
  proposals = Idea.all.map(idea => propose(idea, board, phrases, pace.misses_in_ten))
  worth_showing(proposals, board, phrases, pace)
}

// Counts a day's waits by running the scanner, with none of the sums that the offers use.
fn scanned_waits(board: Board, phrases: [Phrase]) -> Int {
  phrases.sum(phrase => {
    wanted = phrase.squares()
    var trial = Trial(Layout(board), wanted)
    while trial.said.size < wanted.size {
      if trial.scanner.lit().has(wanted[trial.said.size]) {
        _ = trial.press()
      } else {
        trial.wait()
      }
    }

    phrase.times * trial.taken.waits
  })
}

fn is_in_patches(board: Board) -> Bool {
  (neighbors, sketch) = (Neighbors(board.grid), Sketch.of(board))
  sketch.order.all(paint => neighbors.are_joined(board.grid.filled(), sketch.paints, paint))
}

test "a group is in one piece if its words touch, or have only gaps between them" {
  board = Pattern.rows.apply(read_grid("a - b\nc d e"))
  expect is_in_patches(board)
  expect is_in_patches(board.painted([3], :yellow))
  expect not is_in_patches(board.painted([4], :yellow))
}

// Nothing can follow "i" in its group, so if it takes no waits the others take 1 and 2. Letting
// another word go first costs at least 9 + 4.
test "the search finds the least possible wait on a small board" {
  board = Pattern.rows.apply(read_grid("a b c\nd e f\ng h i"))
  best = suggest(board, "i x9\ne x5\nc x4").last() else panic("nothing was suggested")
  expect (best.offer.day_before.planned.waits, best.offer.day_after.planned.waits) == (54, 13)
}

test "nothing is suggested when nothing can be saved" {
  board = Pattern.rows.apply(read_grid("a b\nc d"))
  expect suggest(board, "a x9\nb\nc").is_empty()
  expect suggest(board, "").is_empty()
  expect suggest(board, "juice").is_empty()
  expect suggest(Pattern.rows.apply(read_grid("a")), "a").is_empty()
}

type FewColumns = Int where 1 <= it <= 4

test "each suggestion is what its title says, and is quicker when it's really scanned" (
  columns: FewColumns,
  squares: [Paint?; 9],
  picks: List<(u8, u8)>,
  pace: Pace,
) {
  set_time_limit(120s)
  board = board_from(columns, squares, [])
  text = picks.map(((square, times)) => "w{square % 9} x{Int(times) + 1}").join("\n")
  phrases = read_phrases(text, board.grid)
  for suggestion in suggest(board, text, pace: pace) {
    offer = suggestion.offer
    expect offer.after.grid == board.grid
    expect scanned_waits(offer.after, phrases) < scanned_waits(board, phrases)
    expect match suggestion.idea {
      :new_order => offer.repainted().is_empty()
      :few_words => offer.repainted().size <= 3
      :patches => is_in_patches(offer.after)
      :anything => true
    }
  }
}

// A proposal as a letter for each word's group, and then the groups in order.
fn spelled(board: Board) -> Text {
  paints = board.grid.filled().map(square => board.paints[square])
  [paints, board.order]
    .map(part => part.map(paint => "{Char(u8(Int(paint) + 97))}").join(""))
    .join(" ")
}

test "a plan with no stars or locks gets the regroupings that it got before there were any" {
  set_time_limit(120s)
  rows = Pattern.rows.apply(read_grid("a b c d e\nf g - h i\nj k l m n\no p q r s"))
  phrases = read_phrases("s x9\nm h x6\ne x4\nq a x3\nk", rows.grid)
  expect Idea.all.map(idea => spelled(propose(idea, rows, phrases, 1).board)) == [
    "aaaaabbbbcccccddddd dacb",
    "aaaaabbdbcccdcdddde deacb",
    "aaaagfabefccbeccbbd bdgacfe",
    "aaabcaacbacbedddfbe ecafbd",
  ]

  scattered = rows.painted([0, 8, 11, 19], :red)
  expect Idea.all.map(idea => spelled(propose(idea, scattered, phrases, 3).board)) == [
    "haaaabbhbchcccddddh hcadb",
    "haaacbbhbcccecddddh hcedab",
    "aaaaebbcebddceddcch cheadb",
    "abaacacdbccbdcacdbh dhcab",
  ]
}
