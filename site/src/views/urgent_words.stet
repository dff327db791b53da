// The urgent words, each with what it takes to say by itself.
import ../plan
import ../rules/tally { word_ms, word_waits }
import ../wording
import ./board_view { Star }

pub view UrgentWords() {
  <ul class="urgent-words">
    for square in plan.board.stars {
      if plan.grid.has_word(square) {
        cost = wording.word_cost(
          word_waits(plan.layout, square),
          word_ms(plan.layout, square, plan.pace),
        )
        <li><Star/><b>{plan.grid.word(square).text}</b>" "<span>{cost}</span></li>
      }
    }
  </ul>
}
