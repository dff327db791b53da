// Whether each group is in one piece, which makes its highlight easy for a child to follow.
import ./grid { Grid }

// For each square, the words above, below and beside it. A gap doesn't part two words.
pub type Neighbors { pub readonly of: List<List<Int>> }

pub fn Neighbors.new(grid: Grid) -> Neighbors {
  directions = [(0, 1), (1, 0), (0, -1), (-1, 0)]
  of = List.filled_by(grid.squares.size, square => {
    directions.filter_map(((down, across)) => grid.next_word(square, down, across))
  })

  Neighbors { of }
}

// Whether the `words` that have this paint all touch each other.
pub fn Neighbors.are_joined(self, words: [Int], paints: [Int], paint: Int) -> Bool {
  first = words.first_where(square => paints[square] == paint) else return true
  var is_reached = List.filled(paints.size, false), edge: List<Int> = [first]
  is_reached[first] = true
  while edge.pop() is some(square) {
    for neighbor in @of[square] {
      if paints[neighbor] != paint or is_reached[neighbor] { continue }
      is_reached[neighbor] = true
      edge.push(neighbor)
    }
  }

  words.all(square => paints[square] != paint or is_reached[square])
}

// Cuts these words into runs along their rows, and then joins the smallest that touch until there
// are `most` or fewer. Returns none if too few of them touch.
pub fn Neighbors.row_pieces(self, words: [Int], columns: Int, most: Int) -> List<List<Int>>? {
  var pieces = List<List<Int>>()
  for square in words {
    if edit pieces.last() is some(run)
        and run[0] / columns == square / columns
        and @touch(run, [square]) {
      run.push(square)
    } else {
      pieces.push([square])
    }
  }

  while pieces.size > most {
    pieces.sort_by(piece => piece.size)
    piece = pieces.remove(
      try pieces.find_where(one => pieces.any(other => other != one and @touch(one, other)))
    )
    pieces[try pieces.find_where(other => @touch(piece, other))].extend(piece)
  }

  pieces
}

fn Neighbors.touch(self, one: [Int], other: [Int]) -> Bool {
  one.any(square => @of[square].any(neighbor => other.has(neighbor)))
}
