// One person's duties, and the rest that's left between them.

pub module

import ./span { Minute, Span, all_time, minutes_per_day }

// The least free time that counts as rest, in minutes.
pub type ShortestRest = Int where 0 <= it <= minutes_per_day

pub type Timeline {
  pub readonly shortest_rest: ShortestRest,
  pub readonly duties: List<Span>,  // In the order they were added. They may overlap.
  pub readonly rests: List<Span>,
}
  // Rests are in order, and none touches the next, so one sleep is never counted as two.
  claim are_apart(@rests)

  // Neither a nap nor a duty counts as rest.
  claim every rest in @rests { rest.length() >= @shortest_rest and is_free(@duties, rest) }

  // All other time does.
  claim every gap: Span {
    if gap.length() >= @shortest_rest and is_free(@duties, gap) {
      any rest in @rests { rest.contains(gap) }
    }
  }

pub spec fn are_apart(spans: [Span]) -> Bool {
  every later in 0..spans.size {
    every earlier in 0..later { spans[earlier].end < spans[later].start }
  }
}

pub spec fn is_free(duties: [Span], gap: Span) -> Bool {
  every duty in duties { duty.end <= gap.start or gap.end <= duty.start }
}

// Returns the timeline of someone who has no duties, and so is always at rest.
pub fn Timeline.new(shortest_rest: ShortestRest) -> Timeline {
  claim result.shortest_rest == shortest_rest and result.duties == []

  Timeline { shortest_rest, duties: [], rests: [all_time] }
}

pub fn Timeline.with_duty(take self, duty: Span) -> Timeline {
  claim result.shortest_rest == old @shortest_rest and result.duties == old @duties + [duty]
  claim result.rests == leftovers(old @rests, duty, old @shortest_rest)

  @rests = rests_after(@rests, duty, @shortest_rest)
  @duties.push(duty)
  self
}

// Cuts a duty out of the rests, and drops the naps that this leaves.
fn rests_after(rests: [Span], duty: Span, shortest: ShortestRest) -> List<Span> {
  proved require are_apart(rests)
  claim result == leftovers(rests, duty, shortest)
  claim are_apart(result)
  claim every piece in result { is_leftover(piece, rests, duty, shortest) }
  claim every gap: Span {
    if is_leftover(gap, rests, duty, shortest) {
      any piece in result { piece.contains(gap) }
    }
  }

  var kept = List<Span>()
  kept.reserve(rests.size + 1)
  for rest in rests {
    if as_rest(rest.start, min(rest.end, duty.start), shortest) is some(before) {
      kept.push(before)
    }

    if as_rest(max(rest.start, duty.end), rest.end, shortest) is some(after) { kept.push(after) }
  }

  kept
}

// What `rests_after` returns, for claims about a duty that's never added.
pub spec fn leftovers(rests: [Span], duty: Span, shortest: ShortestRest) -> [Span] {
  rest = rests.last() else return []
  var kept = leftovers(rests[..rests.size - 1], duty, shortest)
  if as_rest(rest.start, min(rest.end, duty.start), shortest) is some(before) { kept += [before] }
  if as_rest(max(rest.start, duty.end), rest.end, shortest) is some(after) { kept += [after] }
  kept
}

spec fn is_leftover(gap: Span, rests: [Span], duty: Span, shortest: Int) -> Bool {
  gap.length() >= shortest and not gap.overlaps(duty) and any rest in rests { rest.contains(gap) }
}

fn as_rest(start: Minute, end: Minute, shortest: ShortestRest) -> Span? {
  if start < end and end - start >= shortest { Span { start, end } } else { none }
}
