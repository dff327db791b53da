// What the phrases cost on the board as it's painted now.
import icons { Icon }
import widgets/tabs
import ../advice
import ../plan
import ../wording
import ./phrase_table { PhraseTable }
import ./phrases_editor { MissingWords, PhrasesEditor }
import ./suggestion_list { SuggestionList }
import ./summary { MissSlider, StepSlider, Summary }
import ./urgent_words { UrgentWords }

type Topic = phrases | suggestions

pub view Findings() {
  var topic = Topic.phrases
  var is_typing = false

  <div class="findings">
    <section class="panel" aria-label="The day’s total">
      <Summary/>
      <div class="pace"><StepSlider/><MissSlider/></div>
    </section>
    if not plan.board.stars.is_empty() {
      <section class="panel" aria-label="Urgent words">
        <h2>"Urgent words"</h2><UrgentWords/>
      </section>
    }
    <section class="panel" aria-label="Phrases and suggestions">
      <header>
        <tabs.Tabs
          id="findings"
          aria-label="Findings"
          items={Topic.all}
          selected={@topic}
          on.select={@topic = value}
        >
          view label(topic) {
            if topic == :phrases { "Phrases" } else { <SuggestionsLabel/> }
          }
        </tabs.Tabs>
        <button class="small" on.click={@is_typing = true}>
          <Icon name={icons.pencil}/>
          "Edit phrases"
        </button>
      </header>
      <tabs.Panel id="findings">
        <MissingWords/>
        if plan.phrases.is_empty() {
          <p class="empty">
            "Add a few things that your child often says, to see how long they take."
          </p>
        } else if @topic == :phrases {
          <PhraseTable/>
        } else {
          <SuggestionList/>
        }
      </tabs.Panel>
    </section>
  </div>
  if @is_typing { <PhrasesEditor on.close={@is_typing = false}/> }
}

view SuggestionsLabel() {
  "Suggestions"
  if advice.suggestions.last() is some(best) {
    " "
    <span class="badge success">"save {wording.time(best.offer.ms_saved())}"</span>
  }
}
