// A suggestion beside the board as it is, word by word and phrase by phrase.
import fields
import extra/data_table { Query }
import widgets/dialog
import ../rules/board { Board }
import ../rules/delays { all_delays }
import ../rules/grid { Grid, max_squares }
import ../rules/layout { Layout }
import ../rules/offer { Offer }
import ../rules/phrases { Phrase }
import ../rules/suggestions { Suggestion }
import ../rules/tally { Tally, word_ms, word_waits }
import ../wording
import ./board_view { PlainBoard, Star }
import ./missing_mark { MissingMark }

pub view Comparison(suggestion: Suggestion, on.accept, on.close) {
  offer = suggestion.offer

  <dialog.Dialog
    class="wide-dialog comparison"
    aria-label={suggestion.idea.title}
    on.close={on.close()}
  >
    <header>
      <h2>{suggestion.idea.title}</h2>
      <button autofocus on.click={on.close()}>"Close"</button>
      <button class="primary" on.click={on.accept()}>"Use this"</button>
    </header>
    <div class="sides">
      <Side
        title="Now"
        board={offer.before}
        day={offer.day_before}
        ms={offer.day_before.ms(offer.pace)}
      />
      <Side
        title="Suggested"
        board={offer.after}
        day={offer.day_after}
        ms={offer.day_after.ms(offer.pace)}
      />
    </div>
    if not offer.before.stars.is_empty() { <UrgentChanges offer={offer}/> }
    <Delays offer={offer}/>
    <Changes offer={offer}/>
  </dialog.Dialog>
}

view Side(title: Str, board: Board, day: Tally, ms: Int) {
  <figure>
    <figcaption>
      <b>"{title}: {wording.time(ms)} a day"</b>
      <small>
        "{wording.steps(day.planned)}. "
        "The slowest word takes {wording.waits(Layout(board).longest_wait())}."
      </small>
    </figcaption>
    <PlainBoard board={board}/>
  </figure>
}

data UrgentRow { word: Text, waits_before: Int, ms_before: Int, waits_after: Int, ms_after: Int }
UrgentRow is fields.Fields

fn urgent_rows(offer: Offer) -> List<UrgentRow> {
  (before, after) = (Layout(offer.before), Layout(offer.after))
  offer.before.stars.map(square => UrgentRow {
    word: offer.before.grid.word(square).text,
    waits_before: word_waits(before, square),
    ms_before: word_ms(before, square, offer.pace),
    waits_after: word_waits(after, square),
    ms_after: word_ms(after, square, offer.pace),
  })
}

view UrgentChanges(offer: Offer) {
  // They're all on one page, however many there are.
  var query = Query { page_size: max_squares }
  live columns = [
    data_table.column("word", "Urgent word"),
    data_table.column("ms_before", "Now", numeric: true),
    data_table.column("ms_after", "Suggested", numeric: true),
  ]
  live table = data_table.table(
    urgent_rows(offer),
    row => row.word,
    @columns,
    @query,
    on.query: @query = value,
  )

  <data_table.Table table={@table} label="Urgent words" class="urgent-changes" cards={false}>
    view cell(row, field) {
      match field {
        "ms_before" => "{wording.word_cost(row.waits_before, row.ms_before)}"
        "ms_after" => <b>{wording.word_cost(row.waits_after, row.ms_after)}</b>
        else => { <Star/>" {row.word}" }
      }
    }
  </data_table.Table>
}

view Delays(offer: Offer) {
  delays = all_delays(offer.before, offer.after)

  <section class="delays" aria-label="Words that would have more waits">
    <h3>{wording.delayed(delays.size)}</h3>
    <ol>
      for delay in delays {
        <li>
          <b>{offer.before.grid.word(delay.square).text}</b>
          " "
          <span class="badge warning">"+{delay.after - delay.before}"</span>
          " "
          <small>"{delay.before} → {wording.waits(delay.after)}"</small>
        </li>
      }
    </ol>
  </section>
}

view Changes(offer: Offer) {
  live columns = [
    data_table.column("phrase", "Phrase"),
    data_table.column("times", "A day", numeric: true),
    data_table.column("ms_before", "Now", numeric: true),
    data_table.column("ms_after", "Suggested", numeric: true),
  ]
  live table = data_table.table(offer.changes(), change => change.phrase, @columns)

  <data_table.Table table={@table} label="Time for each phrase" cards={false}>
    view cell(change, field) {
      match field {
        "times" => "×{change.times}"
        "ms_before" => "{time_or_dash(change.ms_before)}"
        "ms_after" => {
          if change.is_slower() { <span class="badge warning">"slower"</span>" " }
          <b>{time_or_dash(change.ms_after)}</b>
        }
        else => {
          if offer.phrases.get(change.index) is some(phrase) {
            <MarkedPhrase phrase={phrase} grid={offer.before.grid}/>
          }
        }
      }
    }
  </data_table.Table>
  if @table.page_count > 1 { <data_table.Footer table={@table}/> }
}

// A phrase as it was typed, or word by word if there's something to mark.
view MarkedPhrase(phrase: Phrase, grid: Grid) {
  if phrase.missing().is_empty() {
    {phrase.text}
  } else {
    <span class="marked-phrase">
      for i, part in phrase.parts key i {
        match part {
          :square(square) => <span>{grid.word(square).text}</span>
          :missing(term) => <MissingMark term={term}/>
        }
        " "
      }
    </span>
  }
}

fn time_or_dash(ms: Int?) -> Text { ms.map(known => wording.time(known)) else "–" }
