import ./board { Paint }
import ./helpers { board_from, lone_stop_board }
import ./layout { Layout }
import ./patches { Neighbors }
import ./phrases { read_phrases }
import ./tally { phrase_tally }
import ./trial { Trial }
import ./typing { read_grid }

fn suggest(board: Board, text: Str, pace: Pace = Pace {}) -> List<Suggestion> {
  phrases = read_phrases(text, board.grid)
  proposals = Idea.all.map(idea => propose(idea, board, phrases, pace))
  worth_showing(proposals, board, phrases, pace)
}

// Counts a day's waits by running the scanner, with none of the sums that the offers use.
fn scanned_waits(board: Board, phrases: [Phrase]) -> Int {
  phrases.sum(phrase => {
    wanted = phrase.squares()
    var trial = Trial(Layout(board), :once, wanted)
    while trial.said.size < wanted.size {
      if trial.scanner.lit().has(wanted[trial.said.size]) {
        _ = trial.press()
      } else {
        trial.wait()
      }
    }

    phrase.times * trial.taken.waits
  })
}

// A locked group may be in any number of pieces.
fn is_in_patches(board: Board) -> Bool {
  (neighbors, sketch) = (Neighbors(board.grid), Sketch.of(board))
  board.order.all(
    paint => board.locks.has(paint)
      or neighbors.are_joined(board.grid.filled(), sketch.paints, Int(paint))
  )
}

test "a group is in one piece if its words touch, or have only gaps between them" {
  board = Pattern.rows.apply(read_grid("a - b\nc d e"))
  expect is_in_patches(board)
  expect is_in_patches(board.painted([3], :yellow))
  expect not is_in_patches(board.painted([4], :yellow))
}

// Nothing can follow "i" in its group, so if it takes no waits the others take 1 and 2. Letting
// another word go first costs at least 9 + 4.
test "the search finds the least possible wait on a small board" {
  board = Pattern.rows.apply(read_grid("a b c\nd e f\ng h i"))
  best = suggest(board, "i x9\ne x5\nc x4").last() else panic("nothing was suggested")
  expect (best.offer.day_before.planned.waits, best.offer.day_after.planned.waits) == (54, 13)
}

test "nothing is suggested when nothing can be saved" {
  board = Pattern.rows.apply(read_grid("a b\nc d"))
  expect suggest(board, "a x9\nb\nc").is_empty()
  expect suggest(board, "").is_empty()
  expect suggest(board, "juice").is_empty()
  expect suggest(Pattern.rows.apply(read_grid("a")), "a").is_empty()
}

type FewColumns = Int where 1 <= it <= 4

test "each suggestion is what its title says, and is quicker when it's really scanned" (
  columns: FewColumns,
  squares: [Paint?; 9],
  picks: List<(u8, u8)>,
  pace: Pace,
) {
  set_time_limit(120s)
  expect_sound_suggestions(board_from(columns, squares, []), picks, pace)
}

test "with stars and locks, each suggestion fits its title, is quicker, and keeps to them" (
  columns: FewColumns,
  squares: [Paint?; 9],
  picks: [(u8, u8); 3],
  pace: Pace,
  stars: [u8?; 3],
  locks: [u8?; 2],
) {
  set_time_limit(120s)
  plain = board_from(columns, squares, [])
  board = plain.protecting(
    stars.filter_map(star => star.map(square => Int(square) % 9)),
    locks.filter_map(lock => lock.map(turn => plain.order[Int(turn) % plain.order.size])),
  )

  expect_sound_suggestions(board, picks, pace)
}

fn expect_sound_suggestions(board: Board, picks: [(u8, u8)], pace: Pace) {
  text = picks.map(((square, times)) => "w{square % 9} x{Int(times) + 1}").join("\n")
  phrases = read_phrases(text, board.grid)
  for suggestion in suggest(board, text, pace: pace) {
    offer = suggestion.offer
    expect offer.after.grid == board.grid
    expect scanned_waits(offer.after, phrases) < scanned_waits(board, phrases)
    expect match suggestion.idea {
      :new_order => offer.repainted().is_empty()
      :few_words => offer.repainted().size <= 3
      :patches => is_in_patches(offer.after)
      :anything => true
    }

    expect offer.after.stars == board.stars and offer.after.locks == board.locks
    for square in board.stars {
      alone = read_phrases("w{square}", board.grid)
      expect scanned_waits(offer.after, alone) <= scanned_waits(board, alone)
      expect phrase_tally(Layout(offer.after), alone[0], pace.passes).ms(pace)
        <= phrase_tally(Layout(board), alone[0], pace.passes).ms(pace)
    }

    for turn, group in Layout(board).groups {
      if board.locks.has(group.paint) { expect Layout(offer.after).groups[turn] == group }
    }
  }
}

// A proposal as a letter for each word's group, and then the groups in order.
fn spelled(board: Board) -> Text {
  paints = board.grid.filled().map(square => board.paints[square])
  [paints, board.order]
    .map(part => part.map(paint => "{Char(u8(Int(paint) + 97))}").join(""))
    .join(" ")
}

test "a plan with no stars or locks gets the regroupings that it got before there were any" {
  set_time_limit(120s)
  rows = Pattern.rows.apply(read_grid("a b c d e\nf g - h i\nj k l m n\no p q r s"))
  phrases = read_phrases("s x9\nm h x6\ne x4\nq a x3\nk", rows.grid)
  expect Idea.all.map(idea => spelled(propose(idea, rows, phrases, Pace {}).board)) == [
    "aaaaabbbbcccccddddd dacb",
    "aaaaabbdbcccdcdddde deacb",
    "aaaagfabefccbeccbbd bdgacfe",
    "aaabcaacbacbedddfbe ecafbd",
  ]

  scattered = rows.painted([0, 8, 11, 19], :red)
  expect Idea.all.map(
    idea => spelled(propose(idea, scattered, phrases, Pace { misses_in_ten: 3 }).board)
  )
    == [
      "haaaabbhbchcccddddh hcadb",
      "haaacbbhbcccecddddh hcedab",
      "aaaaebbcebddceddcch cheadb",
      "abaacacdbccbdcacdbh dhcab",
    ]
}

fn best_groups(board: Board, text: Str, pace: Pace) -> List<List<Int>> {
  best = suggest(board, text, pace: pace).last() else return []
  Layout(best.offer.after).groups.map(group => group.squares)
}

test "a group is added behind an urgent word only if the child never misses" {
  starred = lone_stop_board().with_stars([0], true)
  expect best_groups(lone_stop_board(), "more x10", Pace {})[0][0] == 4
  expect best_groups(starred, "more x10", Pace {}) == []
  groups = best_groups(starred, "more x10", Pace { misses_in_ten: 0 })
  expect groups[0] == [0] and groups[1][0] == 4
}

test "groups change places across a locked one" {
  board = Pattern.rows.apply(read_grid("a b\nc d\ne f")).with_lock(:green, true)
  expect suggest(board, "e")[0].offer.after.order == [:blue, :green, :yellow]
}

// A group for "f" makes the urgent words' misses cost more, unless "c" leaves their group too.
test "a few words are repainted together, even if none of them could be by itself" {
  board = Pattern.rows.apply(read_grid("a b c\nd e f")).protecting([0, 1], [])
  best = suggest(board, "f x9").first() else panic("nothing was suggested")
  expect best.idea == :few_words and best.offer.repainted() == [2, 5]
}

test "scattered groups are repainted in patches around a locked one, which stays scattered" {
  set_time_limit(120s)
  columns = Pattern.columns.apply(read_grid("a b c d\ne f g h\ni j k l\nm n o p"))
  board = columns.painted([1, 6, 13], :red).painted([3, 12], :teal).with_lock(:red, true)
  phrases = read_phrases("p x9\nk x3", board.grid)
  after = propose(:patches, board, phrases, Pace {}).board
  expect not is_in_patches(board) and is_in_patches(after)
  expect Offer.check(board, after, phrases, Pace {}) is not none
}

test "no patches are proposed if a lock cuts the board into more pieces than there are paints" {
  grid = board_from(6, List<Paint?>.filled(35, :red), []).grid
  board =
    Board(grid, List.filled_by(36, at => Paint.all[(at / 6 + at % 6) % 2])).with_lock(:green, true)
  expect propose(:patches, board, read_phrases("w33", grid), Pace {}).board.paints == board.paints
}

test "nothing is suggested when every group is locked" {
  expect suggest(lone_stop_board().protecting([], Paint.all), "more").is_empty()
}
