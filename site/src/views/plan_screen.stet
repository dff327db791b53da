// The board beside what it costs, so that a change to one shows at once in the other.
import ../plan
import ./board_view { BoardView, Face }
import ./phrase_table { PhraseTable }
import ./summary { MissSlider, StepSlider, Summary }

pub view PlanScreen() {
  <div class="workbench">
    <section class="panel easel" aria-label="The board">
      <BoardView board={plan.board}>
        view tile(square) {
          <div class="tile"><Face word={plan.board.grid.word(square)}/></div>
        }
      </BoardView>
    </section>
    <div class="findings">
      <section class="panel" aria-label="The day’s total">
        <Summary/>
        <div class="pace"><StepSlider/><MissSlider/></div>
      </section>
      <section class="panel" aria-label="Phrases"><PhraseTable/></section>
    </div>
  </div>
}
