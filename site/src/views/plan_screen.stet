// The board beside what it costs, so that a change to one shows at once in the other.
import ./easel { Easel }
import ./phrase_table { PhraseTable }
import ./summary { MissSlider, StepSlider, Summary }

pub view PlanScreen() {
  <div class="workbench">
    <Easel/>
    <div class="findings">
      <section class="panel" aria-label="The day’s total">
        <Summary/>
        <div class="pace"><StepSlider/><MissSlider/></div>
      </section>
      <section class="panel" aria-label="Phrases"><PhraseTable/></section>
    </div>
  </div>
}
