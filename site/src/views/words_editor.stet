// Typing the board's words, with a preview of where they'll be.
import ../plan
import ../rules/board { Board }
import ../rules/editing { lost_stars, moved_words, with_grid }
import ../rules/grid { max_columns, max_rows }
import ../rules/patterns { Pattern }
import ../rules/typing { Mistake, read_grid, write_grid }
import ../rules/whole_plan { Plan, Replacement }
import ../wording
import ./board_view { PlainBoard }
import ./editor { Editor }
import ./replace_question { ReplaceQuestion }

type Draft = ready(Board) | refused(Mistake)

// A board that `is_new` owes nothing to the one that it replaces.
pub view WordsEditor(is_new: Bool, on.close) {
  var text = words_of(plan.whole, is_new)
  var asking_about: Replacement? = none
  live draft = read_draft(@text, is_new)

  live lost = if @draft is :ready(board) and not is_new {
    lost_stars(plan.board, board.grid)
  } else {
    List<Text>()
  }

  fn save(warned_of: [Text]) {
    :ready(board) = @draft else return

    // If another tab has just starred a word that's being removed, the warning is shown first.
    if @lost.any(word => not warned_of.has(word)) { return }
    if not is_new {
      plan.set_words(board.grid)
      on.close()
    } else if plan.replace(:new_board(board)) {
      on.close()
    } else {
      @asking_about = :new_board(board)
    }
  }

  shown_as_lost = @lost

  <Editor
    title={if is_new { "A new board" } else { "The board’s words" }}
    text_of={saved => words_of(saved, is_new)}
    typed={@text}
    can_save={@draft is :ready(_)}
    on.save={save(shown_as_lost)}
    on.close={on.close()}
  >
    <label>
      "Type a line for each row, with commas between the words"
      <textarea
        aria-label="Words"
        autofocus
        spellcheck="false"
        wrap="off"
        placeholder="I, want, more\nyes, no, 🧸 teddy"
        value={edit @text}
      ></textarea>
      <small>
        "A dash leaves a square empty, and an emoji before a word is its picture. You can paste "
        "from a spreadsheet. There’s room for {max_rows} rows of {max_columns}."
      </small>
    </label>
    match @draft {
      :ready(board) => {
        <LostStars lost={@lost}/>
        if not is_new { <MovedWords moved={moved_words(plan.grid, board.grid)}/> }
        <PlainBoard board={board}/>
      }
      :refused(:no_words) => <p class="hint">{Mistake.no_words.explanation()}</p>
      :refused(mistake) => <p class="alert danger" role="alert">{mistake.explanation()}</p>
    }
  </Editor>
  if @asking_about is some(replacement) {
    <ReplaceQuestion
      replacement={replacement}
      on.keep={@asking_about = none}
      on.replaced={on.close()}
    />
  }
}

view LostStars(lost: List<Text>) {
  if not lost.is_empty() {
    subject = if lost.size == 1 { "an urgent word" } else { "urgent words" }
    <p class="alert danger" role="status">
      "This removes {subject}: {wording.listed(lost.map(word => "“{word}”"))}."
    </p>
  }
}

view MovedWords(moved: List<Text>) {
  if not moved.is_empty() {
    <p class="alert warning" role="status">
      "This moves {wording.some_of(moved)} from where your child has learned to look."
    </p>
  }
}

fn words_of(saved: Plan, is_new: Bool) -> Text {
  if is_new { "" } else { write_grid(saved.board.grid) }
}

fn read_draft(text: Str, is_new: Bool) -> Draft {
  grid = read_grid(text) catch mistake { return :refused(mistake) }
  :ready(if is_new { Pattern.rows.apply(grid) } else { with_grid(plan.board, grid) })
}
