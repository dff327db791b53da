// The plan, which is saved in the browser, and what follows from it.
import json { Json }
import storage
import ./example
import ./rules/board { Board }
import ./rules/layout { Layout }
import ./rules/phrases { read_phrases }
import ./rules/steps { Pace }
import ./rules/tally { daily_tally }

// `phrases` is kept as it was typed, since what its words mean depends on the board.
pub data Plan { board: Board, phrases: Text, pace: Pace = Pace {} }
pub Plan is Json

live saved = storage.slot("plan", Plan { board: example.board(), phrases: example.phrases })

pub live board = @saved.value.board
pub live pace = @saved.value.pace
pub live typed_phrases = @saved.value.phrases
pub live grid = @board.grid
pub live layout = Layout(@board)
pub live phrases = read_phrases(@typed_phrases, @grid)
pub live day = daily_tally(@layout, @phrases)

pub fn set_pace(pace: Pace) { @saved.change(plan => plan.pace = pace) }
