// The board as the child would use it.
import ../practice
import ./board_view { BoardView, Face }
import ./try_controls { Scoreboard, Switch, TryControls }

pub view TryScreen() {
  <div class="stage">
    <section class="panel" aria-label="The trial scan">
      <Message/>
      <ScanningBoard/>
    </section>
    <section class="panel" aria-label="Controls">
      <TryControls/>
      <Switch/>
      <Scoreboard/>
    </section>
  </div>
}

// What has been said, and then faintly what's still to say.
view Message() {
  (grid, trial) = (practice.run.board.grid, practice.run.trial)

  <div class="message">
    <p>
      <span aria-live="polite">
        for i, square in trial.said key i { <b class="spoken">{grid.word(square).text}</b>" " }
      </span>
      for i, square in trial.wanted[trial.done..] key i {
        <span class="unspoken">{grid.word(square).text}</span>" "
      }
      if trial.wanted.is_empty() and trial.said.is_empty() {
        <small>"The words will appear here."</small>
      }
    </p>
  </div>
}

view ScanningBoard() {
  live board = practice.run.board
  live trial = practice.run.trial
  live is_scanning = practice.has_started and not @trial.is_finished()
  live lit = if @is_scanning { @trial.scanner.lit() } else { List<Int>() }
  live in_play = @trial.scanner.group().squares

  <BoardView board={@board} class={if @is_scanning { "scanning" } else { "resting" }}>
    view tile(square) {
      if @board.grid.has_word(square) {
        <div
          class="tile"
          class.in-play={@in_play.has(square)}
          class.lit={@lit.has(square)}
          class.wanted={@trial.wanted.get(@trial.done) == square}
        >
          <Face word={@board.grid.word(square)}/>
        </div>
      }
    }
  </BoardView>
}
