// The steps that a try has taken, beside those that were counted.
import ../practice
import ../rules/layout { count }
import ../rules/phrases { missing_words }
import ../wording

pub view Scoreboard() {
  trial = practice.run.trial

  <dl class="score">
    if not trial.wanted.is_empty() {
      <div><dt>"Counted"</dt><dd>{wording.steps(count(trial.routes))}</dd></div>
    }
    if trial.misses > 0 {
      <div>
        <dt>{trial.misses.with_noun("missed turn", "missed turns")}</dt>
        <dd>"+ {wording.steps(trial.lost)}"</dd>
      </div>
    }
    <div class="taken"><dt>"This try"</dt><dd>{wording.steps(trial.taken)}</dd></div>
  </dl>
  <p class="verdict" role="status" data-ending={practice.ending?.name}>
    if trial.is_finished() { "{verdict()}{left_unsaid()}" }
  </p>
}

fn verdict() -> Text {
  trial = practice.run.trial
  took = "That took {wording.time(practice.run.elapsed.ms())}"
  if trial.strays > 0 {
    "{took}, with {trial.strays.with_noun("stray press", "stray presses")} that the count can’t foresee."
  } else if trial.misses > 0 {
    "{took}, in the counted steps plus the cost of missing."
  } else {
    "{took}, in exactly the counted steps."
  }
}

fn left_unsaid() -> Text {
  phrase = practice.run.phrase else return ""
  missing = missing_words([phrase])
  if missing.is_empty() { return "" }
  " Not on the board, and so not said: {wording.some_of(missing)}."
}
