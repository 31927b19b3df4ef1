part of window

// Rests that lie outside a window make no difference to it.
proof fn outside_is_ignored(rests: [Span], first: Int, stop: Int, demand: Demand, start: Int) {
  require 0 <= first <= stop <= rests.size
  require every at in 0..first { rests[at].end <= start }
  require every at in stop..rests.size { rests[at].start >= start + demand.window }
  claim counted(rests, demand, start) == counted(rests[first..stop], demand, start)

  if demand.pieces is some(pieces) {
    later_are_ignored(rests, stop, pieces, start, start + demand.window)
    earlier_are_ignored(rests[..stop], first, pieces, start, start + demand.window)
  }
}

proof fn later_are_ignored(rests: [Span], stop: Int, pieces: Int, from: Int, to: Int) {
  require 0 <= stop <= rests.size, every at in stop..rests.size { rests[at].start >= to }
  claim best_choice(rests, pieces, from, to) == best_choice(rests[..stop], pieces, from, to)

  if stop < rests.size {
    later_are_ignored(rests[..rests.size - 1], stop, pieces, from, to)
    more_pieces_hold_more(rests[..rests.size - 1], pieces, from, to)
  }
}

proof fn earlier_are_ignored(rests: [Span], first: Int, pieces: Int, from: Int, to: Int) {
  require 0 <= first <= rests.size, every at in 0..first { rests[at].end <= from }
  claim best_choice(rests, pieces, from, to) == best_choice(rests[first..], pieces, from, to)

  if rests.size > 0 {
    last = rests.size - 1
    earlier_are_ignored(rests[..last], min(first, last), pieces, from, to)
    earlier_are_ignored(rests[..last], min(first, last), pieces - 1, from, to)
  }
}

proof fn more_pieces_hold_more(rests: [Span], pieces: Int, from: Int, to: Int) {
  claim best_choice(rests, pieces - 1, from, to) <= best_choice(rests, pieces, from, to)
}

proof fn enough_pieces(rests: [Span], pieces: Int, from: Int, to: Int) {
  require pieces >= rests.size
  claim best_choice(rests, pieces, from, to) == total_rest(rests, from, to)
}

proof fn slides_slowly(rests: [Span], demand: Demand, start: Int, later: Int) {
  require are_apart(rests), start <= later
  claim counted(rests, demand, later) >= counted(rests, demand, start) - (later - start)

  pieces = demand.pieces else rests.size
  loses_only_what_it_leaves(rests, pieces, start, later, demand.window)
  total_fits(rests, start, later)
}

proof fn loses_only_what_it_leaves(
  rests: [Span],
  pieces: Int,
  start: Int,
  later: Int,
  length: Int,
) {
  require start <= later
  claim best_choice(rests, pieces, later, later + length)
    >= best_choice(rests, pieces, start, start + length) - total_rest(rests, start, later)

  if rests.size > 0 {
    loses_only_what_it_leaves(rests[..rests.size - 1], pieces, start, later, length)
    loses_only_what_it_leaves(rests[..rests.size - 1], pieces - 1, start, later, length)
  }
}

// No minute is in two rests.
proof fn total_fits(rests: [Span], from: Int, to: Int) {
  require are_apart(rests), from <= to
  claim total_rest(rests, from, to) <= to - from

  if rests.size > 0 {
    earlier = rests[..rests.size - 1]
    cut = max(from, min(to, rests[rests.size - 1].start))
    total_fits(earlier, from, cut)
  }
}

// A duty costs its own minutes and the naps beside it, so windows further away don't change.
pub proof fn distant_duty_is_ignored(timeline: Timeline, duty: Span, demand: Demand, start: Int) {
  require start + demand.window <= duty.start - timeline.shortest_rest
    or start >= duty.end + timeline.shortest_rest

  spec after = leftovers(timeline.rests, duty, timeline.shortest_rest)
  claim counted(after, demand, start) == counted(timeline.rests, demand, start)

  end = start + demand.window
  pieces = demand.pieces else max(timeline.rests.size, after.size)
  if demand.pieces is none { enough_pieces(timeline.rests, pieces, start, end) }

  same_choice(timeline.rests, duty, timeline.shortest_rest, pieces, start, end)
}

proof fn same_choice(
  rests: [Span],
  duty: Span,
  shortest: ShortestRest,
  pieces: Int,
  from: Int,
  to: Int,
) {
  require every rest in rests { rest.length() >= shortest }
  require to <= duty.start - shortest or from >= duty.end + shortest
  claim best_choice(leftovers(rests, duty, shortest), pieces, from, to)
    == best_choice(rests, pieces, from, to)

  if rests.size > 0 {
    earlier = rests[..rests.size - 1]
    same_choice(earlier, duty, shortest, pieces, from, to)
    same_choice(earlier, duty, shortest, pieces - 1, from, to)
    more_pieces_hold_more(earlier, pieces, from, to)
  }
}

proof fn one_more_minute(rests: [Span], from: Int, minute: Int) {
  require are_apart(rests), from <= minute

  spec is_rest = any rest in rests { rest.start <= minute < rest.end }
  claim total_rest(rests, from, minute + 1) == total_rest(rests, from, minute) + Int(is_rest)

  if rests.size > 0 { one_more_minute(rests[..rests.size - 1], from, minute) }
}
