// A phrase as a string of beads: a small one for each wait, and a large one for each press.
import ../rules/board { Board, Paint }
import ../rules/layout { Layout, Route }
import ../rules/phrases { Phrase }
import ./missing_mark { MissingMark }

pub view Beads(phrase: Phrase, board: Board, layout: Layout) {
  <span class="beads">
    for i, part in phrase.parts key i {
      " "
      match part {
        :square(square) => {
          <span class="strand" data-paint={board.paints[square]}>
            <span class="said">{board.grid.word(square).text}</span>
            <Strand route={layout.route(square)} order={board.order}/>
          </span>
        }
        :missing(term) => <MissingMark term={term}/>
      }
    }
  </span>
}

// Each wait has the color of the group that's lit during it.
view Strand(route: Route, order: List<Paint>) {
  <span class="dots" aria-hidden="true">
    for paint in order[..route.group] key paint { <i class="wait" data-paint={paint}></i> }
    <i class="press"></i>
    for _ in 0..route.place { <i class="wait"></i> }
    if not route.is_direct() { <i class="press"></i> }
  </span>
}
