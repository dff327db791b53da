// Tells the parent what their own change to the board has cost, since it's never blocked.
import widgets/toasts
import ./rules/board { Board, Paint }
import ./rules/delays { urgent_delays }
import ./wording

// A change gets at most one notice, which names every urgent word that it has delayed.
pub fn tell_of_change(before: Board, after: Board, cleared_locks: [Paint] = []) {
  var sentences = List<Text>()
  if not cleared_locks.is_empty() {
    locks = if cleared_locks.size == 1 { "lock" } else { "locks" }
    sentences.push(
      "That cleared the {locks} on {wording.listed(cleared_locks.map(paint => paint.name))}."
    )
  }

  delays = urgent_delays(before, after).map(delay => {
    "“{after.grid.word(delay.square).text}” went from {wording.waits(delay.before)} to {delay.after}"
  })

  if not delays.is_empty() {
    subject = if delays.size == 1 { "An urgent word waits" } else { "Urgent words wait" }
    sentences.push("{subject} longer now: {wording.listed(delays)}.")
  }

  if sentences.is_empty() { return }
  toasts.show(sentences.join(" "), kind: :warning, duration: 8s + 2s * delays.size)
}
