// What the phrases cost on the board as it's painted now.
import icons { Icon }
import ../plan
import ./phrase_table { PhraseTable }
import ./phrases_editor { MissingWords, PhrasesEditor }
import ./summary { MissSlider, StepSlider, Summary }

pub view Findings() {
  var is_typing = false

  <div class="findings">
    <section class="panel" aria-label="The day’s total">
      <Summary/>
      <div class="pace"><StepSlider/><MissSlider/></div>
    </section>
    <section class="panel" aria-label="Phrases and suggestions">
      <header>
        <h2>"Phrases"</h2>
        <button class="small" on.click={@is_typing = true}>
          <Icon name={icons.pencil}/>
          "Edit phrases"
        </button>
      </header>
      <MissingWords/>
      if plan.phrases.is_empty() {
        <p class="empty">
          "Add a few things that your child often says, to see how long they take."
        </p>
      } else {
        <PhraseTable/>
      }
    </section>
  </div>
  if @is_typing { <PhrasesEditor on.close={@is_typing = false}/> }
}
