// Pasting phrases, and dealing with the words in them that the board lacks.
import icons { Icon }
import ../plan
import ../rules/editing { with_word }
import ../rules/lines { max_times }
import ../rules/phrases { missing_words, read_phrases }
import ../rules/word { Word }
import ../wording
import ./editor { Editor }

const most_missing_shown = 8

pub view PhrasesEditor(on.close) {
  var text = plan.typed_phrases
  live phrases = read_phrases(@text, plan.grid)
  live missing = missing_words(@phrases)

  <Editor
    title="Everyday phrases"
    text_of={saved => copy saved.phrases}
    typed={@text}
    on.save={
      plan.set_phrases(@text)
      on.close()
    }
    on.close={on.close()}
  >
    <label>
      "Paste or type what your child often says, a phrase to a line"
      <textarea
        aria-label="Phrases, one to a line"
        autofocus
        placeholder="I want more x5\nall done"
        value={edit @text}
      ></textarea>
      <small>
        "End a line with x5 if it’s said five times a day, and so on up to x{max_times}."
      </small>
    </label>
    <p class="hint" role="status">
      "{@phrases.size.with_noun("phrase", "phrases")}."
      if not @missing.is_empty() { " The board doesn’t have {wording.some_of(@missing)}." }
    </p>
  </Editor>
}

pub view MissingWords() {
  live missing = missing_words(plan.phrases)
  live has_room =
    @missing.first() is some(text) and with_word(plan.board, Word { text }) is not none

  if not @missing.is_empty() {
    <div class="missing-words">
      <p>"Not on the board, and so not counted: {wording.some_of(@missing)}."</p>
      if @has_room {
        for text in @missing[..min(@missing.size, most_missing_shown)] {
          <button class="small" on.click={plan.add_word(Word { text })}>
            <Icon name={icons.plus}/>
            "Add “{text}”"
          </button>
        }
      }
    </div>
  }
}
