// The board beside what it costs, so that a change to one shows at once in the other.
import ../rules/board { Paint }
import ./groups { Groups }
import ./painter { Painter }
import ./phrase_table { PhraseTable }
import ./summary { MissSlider, StepSlider, Summary }

pub view PlanScreen() {
  var brush = Paint.yellow

  <div class="workbench">
    <section class="panel easel" aria-label="The board">
      <Painter brush={@brush}/>
      <Groups brush={edit @brush}/>
    </section>
    <div class="findings">
      <section class="panel" aria-label="The day’s total">
        <Summary/>
        <div class="pace"><StepSlider/><MissSlider/></div>
      </section>
      <section class="panel" aria-label="Phrases"><PhraseTable/></section>
    </div>
  </div>
}
