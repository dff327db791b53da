// What the parent chooses before a try.
import ../plan
import ../practice
import ./summary { StepSlider }

pub view TrySettings() {
  live choice = if practice.phrase_index is some(index) { "{index}" } else { "free" }

  <label>
    "Phrase to try"
    <select value={@choice} on.change={practice.choose(value.to_int())}>
      for index, phrase in plan.phrases key index {
        <option value="{index}" disabled={not phrase.can_be_said()}>{phrase.text}</option>
      }
      <option value="free">"Anything at all"</option>
    </select>
  </label>
  <StepSlider/>
  <label>
    <input
      type="checkbox"
      role="switch"
      checked={plan.passes == :twice}
      on.change={plan.set_passes(if checked { :twice } else { :once })}
    />
    "Go through a group twice"
  </label>
  <label>
    <input
      type="checkbox"
      role="switch"
      checked={practice.speaks}
      on.change={practice.set_speaks(checked)}
    />
    "Say the words aloud"
  </label>
}
