// Draws a board as patches of paint with words on top. Every screen and the printout use this, so
// a word is in the same place on all of them.
import icons { Icon }
import ../lettering { Lettering, pieces }
import ../rules/board { Board }
import ../rules/word { Word }

// `tile` draws the word that's on a square.
pub view BoardView(board: Board, tile: view(Int), shows_stars: Bool = true, ...div) {
  <div class="board" style.--columns={board.grid.columns} style.--rows={board.grid.rows()} ...>
    for square, paint in board.paints key square {
      if board.grid.has_word(square) {
        <div
          class="square"
          data-paint={paint}
          class.joins-right={joins(board, square, 0, 1)}
          class.joins-down={joins(board, square, 1, 0)}
          class.joins-corner={joins(board, square, 1, 1)}
        >
          tile(square)
          if not joins(board, square, 0, -1) and not joins(board, square, -1, 0) {
            <span class="turn" aria-hidden="true">{board.turn_of(paint)}</span>
          }
          if shows_stars and board.stars.has(square) { <Star/> }
        </div>
      } else {
        <div class="gap"></div>
      }
    }
  </div>
}

// A board that's only there to be looked at.
pub view PlainBoard(board: Board) {
  <BoardView board={board}>
    view tile(square) {
      if board.grid.has_word(square) {
        <div class="tile"><Face word={board.grid.word(square)}/></div>
      }
    }
  </BoardView>
}

pub view Star() {
  <span class="star" aria-hidden="true"><Icon name={icons.star}/></span>
}

pub view Face(word: Word) {
  lettering = Lettering.of(word.text)

  if not word.picture.is_empty() {
    <span class="picture" aria-hidden="true"><span>{word.picture}</span></span>
  }
  <span
    class="word"
    class.condensed={lettering.condensed_width is not none}
    style.--condensed-width={lettering.condensed_width else 0}
    style.--width={lettering.width}
    style.--lines={lettering.lines}
    style.--letters={lettering.letters}
  >
    for i, piece in pieces(word.text) key i {
      if piece.is_tied { <span class="tied">{piece.text}</span> } else { {piece.text} }
    }
  </span>
}

fn joins(board: Board, square: Int, down: Int, across: Int) -> Bool {
  other = board.grid.step_from(square, down, across) else return false
  board.grid.has_word(other) and board.paints[other] == board.paints[square]
}
