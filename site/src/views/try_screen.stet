// The board as the child would use it.
import ../practice
import ../rules/grid { Grid }
import ../rules/message { places }
import ./board_view { BoardView, Face }
import ./missing_mark { MissingMark }
import ./run_buttons { RunButtons }
import ./scoreboard { Scoreboard }
import ./switch { Switch }
import ./try_settings { TrySettings }

pub view TryScreen() {
  <div class="stage">
    <section class="panel" aria-label="The trial scan">
      <Message/>
      <ScanningBoard/>
    </section>
    <section class="panel" aria-label="Controls">
      <TrySettings/>
      <Switch/>
      <RunButtons/>
      <Scoreboard/>
    </section>
  </div>
}

// The whole phrase, which is faint until it's said. A screen reader announces only the said words.
view Message() {
  (grid, said) = (practice.run.board.grid, practice.run.trial.said)

  <div id="message" class="message" aria-live="polite">
    if practice.run.phrase is some(phrase) {
      for i, place in places(phrase.parts, said) key i {
        if not place.strays.is_empty() { <Strays squares={place.strays} grid={grid}/> }
        match place.part {
          :missing(term) => <MissingMark term={term} aria-live="off"/>
          :square(square) => <PhraseWord text={grid.word(square).text} is_said={place.is_said}/>
        }
        " "
      }
    } else if said.is_empty() {
      <small aria-live="off">"The words will appear here."</small>
    } else {
      <Strays squares={said} grid={grid}/>
    }
  </div>
}

view PhraseWord(text: Str, is_said: Bool) {
  if is_said {
    <b class="spoken">{text}</b>
  } else {
    <span class="unspoken" aria-live="off" data-text={text}>{text}</span>
  }
}

// Words that were said, and that no phrase asked for.
view Strays(squares: List<Int>, grid: Grid) {
  <div class="strays">
    <p>
      for i, square in squares key i { <b class="spoken">{grid.word(square).text}</b>" " }
    </p>
  </div>
}

view ScanningBoard() {
  live board = practice.run.board
  live trial = practice.run.trial
  live is_scanning = practice.has_started and not @trial.is_finished()
  live lit = if @is_scanning { @trial.scanner.lit() } else { List<Int>() }
  live in_play = @trial.scanner.group().squares

  <BoardView
    id="scanning-board"
    board={@board}
    shows_stars={false}
    class={if @is_scanning { "scanning" } else { "resting" }}
  >
    view tile(square) {
      if @board.grid.has_word(square) {
        <div
          class="tile"
          class.in-play={@in_play.has(square)}
          class.lit={@lit.has(square)}
          class.wanted={@trial.wanted.get(@trial.done) == square}
        >
          <Face word={@board.grid.word(square)}/>
        </div>
      }
    }
  </BoardView>
}
