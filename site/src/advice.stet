// Looks for regroupings in the background, whenever the plan changes.
import ./plan
import ./rules/suggestions { Idea, Proposal, propose, worth_showing }
import ./screens

// This is none while the search is going on.
var proposals: List<Proposal>? = none

pub live is_searching = @proposals is none

// The proposals are checked against the plan as it is now, so one that's out of date can't show.
pub live suggestions = worth_showing(@proposals else [], plan.board, plan.phrases, plan.pace)

// A search would make a trial scan stumble, so it only runs on the planning screen.
task search {
  run while screens.current == :planning
  restart on plan.board, plan.phrases, plan.pace.misses_in_ten, plan.passes

  @proposals = none

  // Waiting for a pause, and between ideas, keeps painting and the sliders quick.
  await sleep(300ms)
  var found = List<Proposal>()
  for idea in Idea.all {
    found.push(propose(idea, plan.board, plan.phrases, plan.pace))
    await sleep(10ms)
  }

  @proposals = found
}
