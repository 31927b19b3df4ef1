// Measures the rest in a window, and slides it along a timeline.
import ./rules { Demand, Pieces }
import ./span { Minute, Span }
import ./timeline { ShortestRest, Timeline, are_apart, is_free, leftovers }

part proofs/window

// The minutes of `rest` that are in `from..to`.
pub spec fn overlap(rest: Span, from: Int, to: Int) -> Int {
  max(min(rest.end, to) - max(rest.start, from), 0)
}

pub spec fn total_rest(rests: [Span], from: Int, to: Int) -> Int {
  rests.sum(rest => overlap(rest, from, to))
}

// The most that any choice of up to `pieces` rests adds up to. Each is either left out or taken.
pub spec fn best_choice(rests: [Span], pieces: Int, from: Int, to: Int) -> Int {
  claim result >= 0

  if pieces <= 0 or rests.size == 0 { return 0 }
  earlier = rests[..rests.size - 1]
  max(
    best_choice(earlier, pieces, from, to),
    best_choice(earlier, pieces - 1, from, to) + overlap(rests[rests.size - 1], from, to),
  )
}

// The rest that counts toward `demand` in the window that begins at `start`.
pub spec fn counted(rests: [Span], demand: Demand, start: Int) -> Int {
  match demand.pieces {
    none => total_rest(rests, start, start + demand.window)
    some(pieces) => best_choice(rests, pieces, start, start + demand.window)
  }
}

// A minute is rest if it's part of a free stretch that's too long to be a nap.
pub spec fn is_resting(timeline: Timeline, minute: Int) -> Bool {
  any gap: Span {
    gap.start <= minute < gap.end
      and gap.end - gap.start >= timeline.shortest_rest
      and is_free(timeline.duties, gap)
  }
}

// A total is what you'd get by going through the window a minute at a time, with only the duties.
pub proof fn total_counts_minutes(timeline: Timeline, from: Int, to: Int) {
  require from <= to
  decreases to - from
  claim total_rest(timeline.rests, from, to)
    == range_list(from, to).count(minute => is_resting(timeline, minute))

  if from < to {
    total_counts_minutes(timeline, from, to - 1)
    one_more_minute(timeline.rests, from, to - 1)
  }
}

// Returns the minutes of rest that count toward `demand` in the window that begins at `start`.
pub fn rest_in(timeline: Timeline, demand: Demand, start: Minute) -> Int {
  claim result == counted(timeline.rests, demand, start)

  end = start + demand.window
  first = timeline.rests.partition_point(rest => rest.end <= start)
  var stop = first
  while stop < timeline.rests.size and timeline.rests[stop].start < end { stop += 1 }
  inside = timeline.rests[first..stop]
  proof outside_is_ignored(timeline.rests, first, stop, demand, start)

  if demand.pieces is some(pieces) and pieces < inside.size {
    return sum_of_longest(inside, pieces, start, end)
  }

  proof enough_pieces(inside, demand.pieces else inside.size, start, end)
  inside.sum(rest => minutes_inside(rest, start, end))
}

fn sum_of_longest(rests: [Span], pieces: Pieces, from: Int, to: Int) -> Int {
  claim result == best_choice(rests, pieces, from, to)

  // best[count] is the most that `count` of the rests so far add up to.
  var best = List.filled(pieces + 1, 0)
  for at, rest in rests {
    invariant every count in 0..=pieces { best[count] == best_choice(rests[..at], count, from, to) }

    minutes = minutes_inside(rest, from, to)
    for count in reverse 1..best.size { best[count] = max(best[count], best[count - 1] + minutes) }
  }

  best[pieces]
}

fn minutes_inside(rest: Span, from: Int, to: Int) -> Int {
  max(min(rest.end, to) - max(rest.start, from), 0)
}

// Returns the first start in `from..to` whose window holds less than `bar` minutes of rest.
pub fn first_below(
  timeline: Timeline,
  demand: Demand,
  bar: Int,
  from: Minute,
  to: Minute,
) -> Minute? {
  claim if result is some(found) {
    from <= found < to and counted(timeline.rests, demand, found) < bar
  }

  claim every start in from..(result else to) { counted(timeline.rests, demand, start) >= bar }

  var start: Int = from
  while start < to {
    spare = rest_in(timeline, demand, start) - bar
    if spare < 0 { return start }

    // A window loses at most a minute for each minute that it slides, so the next few are safe.
    prove every later in start..start + spare + 1 {
      counted(timeline.rests, demand, later) >= bar
    } by {
      slides_slowly(timeline.rests, demand, start, later)
    }

    start += spare + 1
  }

  none
}
