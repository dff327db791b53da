// What a day's phrases cost, and the pace that it's worked out for.
import ../plan
import ../rules/steps { MissRate, StepTenths }
import ../wording

pub view Summary() {
  live for_misses = plan.day.ms(plan.pace) - plan.pace.ms_for(plan.day.planned)

  <dl class="summary">
    <div class="headline">
      <dt>"A day’s phrases take"</dt>
      <dd>{wording.time(plan.day.ms(plan.pace))}</dd>
    </div>
    <div><dt>"Waits"</dt><dd>{plan.day.planned.waits.with_commas()}</dd></div>
    <div><dt>"Presses"</dt><dd>{plan.day.planned.presses.with_commas()}</dd></div>
    <div><dt>"Lost to misses"</dt><dd>{wording.time(@for_misses)}</dd></div>
  </dl>
}

pub view StepSlider() {
  fn set(tenths: Int) {
    step_tenths = StepTenths.of(tenths) else return
    plan.change_pace(pace => pace.step_tenths = step_tenths)
  }

  live step = wording.time(plan.pace.step().ms())

  <label class="slider">
    <span>"Each step lasts " <b>{@step}</b></span>
    <input
      type="range"
      aria-label="Length of a step"
      aria-valuetext={@step}
      min="3"
      max="100"
      value={Int(plan.pace.step_tenths)}
      on.input={set(value)}
    />
  </label>
}

pub view MissSlider() {
  fn set(misses: Int) {
    misses_in_ten = MissRate.of(misses) else return
    plan.change_pace(pace => pace.misses_in_ten = misses_in_ten)
  }

  <label class="slider">
    <span><b>{plan.pace.misses_in_ten.with_noun("miss", "misses")}</b>" for every 10 presses"</span>
    <input
      type="range"
      aria-label="Misses for every 10 presses"
      min="0"
      max="5"
      value={Int(plan.pace.misses_in_ten)}
      on.input={set(value)}
    />
  </label>
}
