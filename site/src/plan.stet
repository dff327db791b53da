// The plan, which is saved in the browser, and what follows from it.
import json { Json }
import storage
import ./example
import ./rules/board { Board }
import ./rules/layout { Layout }
import ./rules/steps { Pace }

// `phrases` is kept as it was typed, since what its words mean depends on the board.
pub data Plan { board: Board, phrases: Text, pace: Pace = Pace {} }
pub Plan is Json

live saved = storage.slot("plan", Plan { board: example.board(), phrases: example.phrases })

pub live board = @saved.value.board
pub live layout = Layout(@board)
