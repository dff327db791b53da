// A planner for word boards that are scanned with one switch.
import ./plan
import ./views/board_view { BoardView, Face }

view Page() {
  <div class="app">
    <header class="masthead">
      <h1><img src="/icon.svg" alt=""/>"Switch Scanning Board Planner"</h1>
    </header>
    <main>
      <BoardView board={plan.board}>
        view tile(square) {
          <div class="tile"><Face word={plan.board.grid.word(square)}/></div>
        }
      </BoardView>
    </main>
  </div>
}
