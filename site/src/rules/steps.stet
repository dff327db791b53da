// What it takes to choose something, and how long that is at a child's pace.
import json { Json }

// A wait is one move of the highlight, and a press is one press of the switch.
pub data Steps { waits: Int = 0, presses: Int = 0 }

pub fn Steps.plus(self, other: Steps) -> Steps {
  Steps { waits: @waits + other.waits, presses: @presses + other.presses }
}

pub fn Steps.times(self, n: Int) -> Steps { Steps { waits: @waits * n, presses: @presses * n } }

// How long these take, in half steps.
pub spec fn Steps.halves(self) -> Int { 2 * @waits + @presses }

// How many times the highlight goes through an opened group's words before it gives up on them.
pub type Passes = once | twice

pub type StepTenths = Int where 3 <= it <= 100
pub type MissRate = Int where 0 <= it <= 5

// The highlight rests for `step_tenths` tenths of a second, and the child lets `misses_in_ten`
// turns go by for every ten that a phrase needs.
pub data Pace { step_tenths: StepTenths = 15, misses_in_ten: MissRate = 1, passes: Passes = :once }
pub Pace is Json

pub fn Pace.step(self) -> Duration { Duration.from_ms(@step_tenths * 100) }

// How many milliseconds the `planned` steps take, with the child's usual share of `if_missed`,
// which is what it would add to miss every turn once. A press comes halfway through its turn.
pub fn Pace.ms_for(self, planned: Steps, if_missed: Steps = Steps {}) -> Int {
  claim result == @exact_ms(planned.halves(), if_missed.halves())

  tenths_of_halves = 10 * half_steps(planned) + @misses_in_ten * half_steps(if_missed)
  tenths_of_halves * @step_tenths * 5
}

// The same for numbers of half steps, which may be of any size.
pub spec fn Pace.exact_ms(self, planned: Int, if_missed: Int) -> Int {
  50 * @step_tenths * planned + 5 * @step_tenths * @misses_in_ten * if_missed
}

// At any pace, whatever takes more steps takes more time.
pub proof fn more_steps_take_longer(pace: Pace, one: Steps, other: Steps) {
  claim (pace.exact_ms(one.halves(), 0) < pace.exact_ms(other.halves(), 0))
    == (one.halves() < other.halves())
}

fn half_steps(steps: Steps) -> Int { 2 * steps.waits + steps.presses }

expect Pace { step_tenths: 20 }.ms_for(Steps { waits: 3, presses: 2 }) == 8000

expect Pace { step_tenths: 3, misses_in_ten: 2 }.ms_for(Steps {}, Steps { waits: 7, presses: 1 })
  == 450
