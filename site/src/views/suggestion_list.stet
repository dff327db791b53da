// The suggested regroupings, each with what it saves and what the child would have to relearn.
import widgets/toasts
import ../advice
import ../plan
import ../rules/board { Board }
import ../rules/delays { all_delays }
import ../rules/offer { Offer }
import ../rules/suggestions { Suggestion }
import ../wording
import ./board_view { PlainBoard }
import ./comparison { Comparison }

pub view SuggestionList() {
  <div class="suggestions" tabindex="-1">
    if advice.is_searching {
      <p class="empty" role="status">"Looking for quicker groups…"</p>
    } else if advice.suggestions.is_empty() {
      <p class="empty" role="status">
        "No quicker grouping was found for these phrases.{likely_cause(plan.board)}"
      </p>
    }
    for suggestion in advice.suggestions { <Card suggestion={suggestion}/> }
    <p class="hint">
      "Every word stays where it is. A suggestion always lowers the day’s waits and its time, and "
      "no word waits longer than the slowest one does now. It never slows a starred word, or "
      "changes a locked group."
    </p>
  </div>
}

view Card(suggestion: Suggestion) {
  var is_comparing = false

  fn accept() {
    saving = wording.time(suggestion.offer.ms_saved())
    if plan.accept(suggestion.offer) {
      toasts.show("Regrouped, which saves {saving} a day.", kind: :success)
    } else {
      toasts.show("The plan has just changed, so that suggestion wasn’t used.", kind: :error)
    }
  }

  offer = suggestion.offer
  title = suggestion.idea.title

  <article class="suggestion">
    <div class="thumbnail" aria-hidden="true"><PlainBoard board={offer.after}/></div>
    <div>
      <h3>{title}</h3>
      <p class="saving">
        <b>"Saves {wording.time(offer.ms_saved())} a day"</b>
        " {offer.day_before.planned.waits.with_commas()} → {wording.waits(offer.day_after.planned.waits)}"
      </p>
      <p class="hint">"{describe(offer)} {drawback(offer)}"</p>
      <p class="delay-count">{wording.delayed(all_delays(offer.before, offer.after).size)}</p>
      <div class="row">
        <button class="small" aria-label="Use this: {title}" on.click={accept()}>"Use this"</button>
        <button class="small ghost" aria-label="Compare: {title}" on.click={@is_comparing = true}>
          "Compare"
        </button>
      </div>
    </div>
  </article>
  if @is_comparing {
    <Comparison suggestion={suggestion} on.accept={accept()} on.close={@is_comparing = false}/>
  }
}

fn likely_cause(board: Board) -> Str {
  match (board.stars.is_empty(), board.locks.is_empty()) {
    (true, true) => ""
    (false, true) => " The stars may be why."
    (true, false) => " The locks may be why."
    (false, false) => " The stars and locks may be why."
  }
}

fn describe(offer: Offer) -> Text {
  repainted = offer.repainted().map(square => offer.after.grid.word(square).text)
  if repainted.is_empty() {
    return "Scans {offer.after.order.map(paint => paint.name).join(", ")}."
  }

  reordering = if offer.is_reordered() { ", and changes the order" } else { "" }
  "Repaints {wording.some_of(repainted)}{reordering}."
}

// A rare phrase may be the one that matters most, so those that lose are named.
fn drawback(offer: Offer) -> Text {
  slower = offer.slowed_phrases()
  if slower.is_empty() { return "No phrase gets slower." }
  "Slows down {wording.some_of(slower)}."
}
