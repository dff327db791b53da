// The board on paper, and a guide for whoever does the scanning by hand.
import icons { Icon }
import ../plan
import ../rules/tally { phrase_tally }
import ../wording
import ./beads { Beads }
import ./board_view { PlainBoard }
import ./urgent_words { UrgentWords }

pub view PrintScreen() {
  var has_guide = true

  <div class="print-bar">
    <button class="primary" on.click={Window.print()}>
      <Icon name={icons.printer}/>"Print the board"
    </button>
    <label><input type="checkbox" checked={edit @has_guide}/>"With a guide for helpers"</label>
  </div>
  <div class="papers">
    <BoardPaper/>
    if @has_guide { <GuidePaper/> }
  </div>
}

// The numbers on the patches keep it usable from a black-and-white printer.
pub view BoardPaper() {
  <section class="paper light" aria-label="The printed board">
    <PlainBoard board={plan.board}/>
    <p class="scan-order">
      "Scan in this order:"
      for paint in plan.board.order {
        " "
        <span data-paint={paint}>
          <span class="turn">{plan.board.turn_of(paint)}</span>" {paint.label}"
        </span>
      }
    </p>
  </section>
}

view GuidePaper() {
  <section class="paper guide light" aria-label="The printed guide">
    <h2>"How to scan this board with me"</h2>
    <ol class="how">
      <li>"Point to each group in turn, for {wording.time(plan.pace.step().ms())} each."</li>
      <li>"When I signal, point to each of its words. If it has only one, that’s my word."</li>
      <li>"When I signal again, say the word. Then start over from group 1."</li>
      if plan.passes == :twice {
        <li>"If I haven’t signaled by a group’s last word, go through its words a second time."</li>
        <li>"If I still haven’t signaled, or you pass the last group, start over from group 1."</li>
      } else {
        <li>"If you reach the end and I haven’t signaled, start over from group 1."</li>
      }
    </ol>
    if not plan.board.stars.is_empty() {
      <h3>"My urgent words, and about how long they take"</h3>
      <UrgentWords/>
    }
    <h3>"The groups, and their words in order"</h3>
    <ul class="group-list">
      for group in plan.layout.groups key group.paint {
        <li data-paint={group.paint}>
          <span class="turn">{plan.board.turn_of(group.paint)}</span>
          " "
          <b>{group.paint.label}</b>
          " "
          <span>{group.squares.map(square => plan.grid.word(square).text).join(", ")}</span>
        </li>
      }
    </ul>
    <UsualPhrases/>
  </section>
}

view UsualPhrases() {
  phrases = plan.phrases.filter(phrase => phrase.can_be_said())

  if phrases.is_empty() { return }
  <h3>"Things I often say, and about how long they take"</h3>
  <ul class="phrase-list">
    for i, phrase in phrases key i {
      <li>
        <Beads phrase={phrase} board={plan.board} layout={plan.layout}/>
        " "
        <small>{wording.time(phrase_tally(plan.layout, phrase, plan.passes).ms(plan.pace))}</small>
      </li>
    }
  </ul>
}
