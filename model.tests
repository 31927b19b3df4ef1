// A slow model of the spec, which looks at one minute at a time. It calls none of the real logic.
import ./rules { Rule, Rules }
import ./span { Span }

// Says whether each minute of `from..to` is rest.
pub fn resting_minutes(duties: [Span], shortest_rest: Int, from: Int, to: Int) -> List<Bool> {
  // The margins show the whole of a nap that crosses either end.
  free = List.filled_by(to - from + 2 * shortest_rest, at => {
    minute = from - shortest_rest + at
    not duties.any(duty => duty.start <= minute < duty.end)
  })

  var resting = List<Bool>()
  for run in free.chunks_by(is_free => is_free) {
    resting.grow_by(run.size, run[0] and run.size >= shortest_rest)
  }

  copy resting[shortest_rest..resting.size - shortest_rest]
}

// Adds up the longest `pieces` runs of rest in a window, or all of them.
pub fn rest_among(window: [Bool], pieces: Int?) -> Int {
  var lengths = List<Int>()
  for run in window.chunks_by(is_rest => is_rest) {
    if run[0] { lengths.push(run.size) }
  }

  lengths.sort()
  lengths.last_items(pieces else lengths.size).sum()
}

// Returns the rest under `rule` in each window that starts in `from..to`, and what the rule needs.
pub fn every_window(
  duties: [Span],
  shortest_rest: Int,
  rules: Rules,
  rule: Rule,
  from: Int,
  to: Int,
) -> (List<Int>, Int) {
  length = if rule is :weekly_total { 7 * 24 * 60 } else { 24 * 60 }
  (pieces, needed): (Int?, Int) = match rule {
    :daily_total => (none, rules.daily_rest)
    :weekly_total => (none, rules.weekly_rest)
    :longest => (1, rules.longest_rest)
    :pieces => (rules.max_pieces, rules.daily_rest)
  }

  resting = resting_minutes(duties, shortest_rest, from, to + length)
  (List.filled_by(to - from, at => rest_among(resting[at..at + length], pieces)), needed)
}
