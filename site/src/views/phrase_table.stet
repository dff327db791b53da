// What each phrase costs to say once.
import fields
import icons { Icon }
import extra/data_table
import ../plan
import ../rules/phrases { Phrase }
import ../rules/tally { phrase_tally, worst_miss }
import ../screens
import ../wording
import ./beads { Beads }

// `index` is the phrase's position in the plan.
data Row { index: Int, phrase: Text, times: Int, waits: Int, presses: Int, miss: Int, ms: Int }
Row is fields.Fields

fn row_for(index: Int, phrase: Phrase) -> Row {
  routes = plan.layout.routes(phrase.squares())
  tally = phrase_tally(plan.layout, phrase, plan.passes)
  Row {
    index,
    phrase: phrase.text,
    times: phrase.times,
    waits: tally.planned.waits,
    presses: tally.planned.presses,
    miss: plan.pace.ms_for(worst_miss(routes, plan.passes)),
    ms: tally.ms(plan.pace),
  }
}

pub view PhraseTable() {
  live rows = List.filled_by(plan.phrases.size, index => row_for(index, plan.phrases[index]))
  live columns = [
    data_table.column("phrase", "Phrase"),
    data_table.column("times", "A day", numeric: true),
    data_table.column("waits", "Waits", numeric: true),
    data_table.column("presses", "Presses", numeric: true),
    data_table.column("ms", "Time", numeric: true),
    data_table.column("miss", "One miss", numeric: true),
    data_table.actions_column("Try it", width: 48),
  ]
  live table = data_table.table(@rows, row => "{row.index}", @columns)

  <data_table.Table table={@table} label="Phrases" class="phrases" cards={false}>
    view cell(row, field) {
      match field {
        "phrase" => {
          if plan.phrases.get(row.index) is some(phrase) {
            <Beads phrase={phrase} board={plan.board} layout={plan.layout}/>
          }
        }
        "times" => "×{row.times}"
        "waits" | "presses" | "ms" | "miss" if row.presses == 0 => "–"
        "ms" => <b>{wording.time(row.ms)}</b>
        "miss" => "+{wording.time(row.miss)}"
        "actions" => {
          <button
            class="ghost icon small"
            aria-label="Try “{row.phrase}”"
            disabled={row.presses == 0}
            on.click={screens.try_phrase(row.index)}
          >
            <Icon name={icons.play}/>
          </button>
        }
        else => "{@table.cell_text(row, field)}"
      }
    }
  </data_table.Table>
  if @table.page_count > 1 { <data_table.Footer table={@table}/> }
  <Legend/>
}

view Legend() {
  <dl class="legend">
    <div>
      <dt><i class="wait"></i>"Wait"</dt>
      <dd>"The highlight passes a group or a word."</dd>
    </div>
    <div>
      <dt><i class="press"></i>"Press"</dt>
      <dd>
        "One opens a group and one says the word. A word that’s alone in its group needs just one."
      </dd>
    </div>
    <div>
      <dt>"Time"</dt>
      <dd>
        "A step for each wait and half a step for each press, plus the usual share of misses."
      </dd>
    </div>
    <div>
      <dt>"One miss"</dt>
      <dd>
        "The most that one missed turn adds. A missed group comes round again. "
        match plan.passes {
          :once => "After a missed word the scan starts over, and its group has to be opened again."
          :twice => {
            "So does a missed word, since “Go through a group twice” is on in “Try it”. Missing it "
            "in both passes costs more."
          }
        }
      </dd>
    </div>
  </dl>
}
