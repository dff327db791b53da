// The board, with all that's needed to change it.
import icons { Icon }
import ../plan
import ../rules/board { Paint }
import ./groups { Groups }
import ./painter { Painter }
import ./words_editor { WordsEditor }

type Typing = nothing | these_words | new_board

pub view Easel() {
  var brush = Paint.yellow
  var is_starring = false
  var typing = Typing.nothing

  <section class="panel easel" aria-label="The board">
    <header>
      <h2>"The board"</h2>
      <button class="small ghost" on.click={@typing = :new_board}>"New board"</button>
      <button class="small" on.click={@typing = :these_words}>
        <Icon name={icons.pencil}/>
        "Edit words"
      </button>
    </header>
    if plan.has_example_words {
      <p class="welcome">
        "A highlight steps through the colored groups, and then through the words in the one "
        "that’s chosen. Try repainting this example, or type a new board of your own."
      </p>
    }
    <Painter brush={@brush} is_starring={@is_starring}/>
    <Groups brush={edit @brush} is_starring={edit @is_starring}/>
  </section>
  if @typing != :nothing {
    <WordsEditor is_new={@typing == :new_board} on.close={@typing = :nothing}/>
  }
}
