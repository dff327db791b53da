// The board, with all that's needed to change it.
import icons { Icon }
import ../rules/board { Paint }
import ./groups { Groups }
import ./painter { Painter }
import ./words_editor { WordsEditor }

type Typing = nothing | these_words | new_board

pub view Easel() {
  var brush = Paint.yellow
  var typing = Typing.nothing

  <section class="panel easel" aria-label="The board">
    <header>
      <h2>"The board"</h2>
      <button class="small ghost" on.click={@typing = :new_board}>"New board"</button>
      <button class="small" on.click={@typing = :these_words}>
        <Icon name={icons.pencil}/>
        "Edit words"
      </button>
    </header>
    <Painter brush={@brush}/>
    <Groups brush={edit @brush}/>
  </section>
  if @typing != :nothing {
    <WordsEditor is_new={@typing == :new_board} on.close={@typing = :nothing}/>
  }
}
