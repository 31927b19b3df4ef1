// Decides whether a person can take an unplanned job, and when they could.
import ./audit { Finding, examine }
import ./rules { Demand, Rule, Rules }
import ./span { Minute, Span, all_time }
import ./timeline { Timeline, is_free, leftovers }
import ./window { counted, distant_duty_is_ignored, first_below, rest_in }

// Why someone can't take a job. A Finding is a window as it would be with the job in it.
pub type Obstacle = on_duty(Span) | short_of_rest(Finding)

// Someone can take a job if they're free for it, and no window that it affects ends up short. So a
// shortfall at some other point in the cruise doesn't rule them out.
pub spec fn can_take(timeline: Timeline, rules: Rules, job: Span) -> Bool {
  is_free(timeline.duties, job)
    and every rule: Rule { is_harmless(timeline, job, rules.demand(rule)) }
}

spec fn is_harmless(timeline: Timeline, job: Span, demand: Demand) -> Bool {
  every start: Minute { not falls_below(timeline, job, demand, start, demand.needed) }
}

// Says whether a job affects a window, and leaves it less than `bar` minutes of rest. It can affect
// one that it doesn't overlap, by turning the rest beside it into a nap.
spec fn falls_below(timeline: Timeline, job: Span, demand: Demand, start: Int, bar: Int) -> Bool {
  after = counted(leftovers(timeline.rests, job, timeline.shortest_rest), demand, start)
  overlaps = job.start - demand.window < start < job.end
  after < bar and (overlaps or after < counted(timeline.rests, demand, start))
}

// Returns a duty that clashes with the job, or else the largest shortfall that the job would leave.
pub fn obstacle(timeline: Timeline, rules: Rules, job: Span) -> Obstacle? {
  claim (result is none) == can_take(timeline, rules, job)

  // Taking the job causes no shortfall and deepens none, before the job or after it.
  claim if result is none {
    every rule: Rule, start: Minute {
      demand = rules.demand(rule)
      counted(timeline.with_duty(job).rests, demand, start)
        >= min(demand.needed, counted(timeline.rests, demand, start))
    }
  }

  if clash(timeline, job) is some(duty) { return :on_duty(duty) }
  :short_of_rest(try Trial(timeline, job).largest_shortfall(rules))
}

// Returns the job at its first possible time, from its own start on, that ends by `deadline`.
pub fn earliest_slot(timeline: Timeline, rules: Rules, job: Span, deadline: Minute) -> Span? {
  claim if result is some(slot) {
    is_postponement(slot, job, deadline) and can_take(timeline, rules, slot)
  }

  // No chance is missed.
  claim every other: Span {
    if is_postponement(other, job, deadline) and can_take(timeline, rules, other) {
      result is some(slot) and slot.start <= other.start
    }
  }

  // The window that ruled out the last try. It, or one just after it, usually rules out the next.
  var suspect: (Rule, Minute)? = none
  var start = job.start
  while start + job.length() <= deadline {
    // Every earlier start has been ruled out.
    invariant every other: Span {
      if is_postponement(other, job, deadline) and other.start < start {
        not can_take(timeline, rules, other)
      }
    }

    slot = Span { start, end: start + job.length() }
    if clash(timeline, slot) is some(duty) {
      start = duty.end
      continue
    }

    trial = Trial(timeline, slot)
    if suspect is some((rule, from)) and trial.next_short(rules, rule, from) is some(window) {
      suspect = (rule, window)
    } else {
      largest = trial.largest_shortfall(rules) else return slot
      suspect = (largest.rule, largest.start)
    }

    start += 1
  }

  none
}

pub spec fn is_postponement(slot: Span, job: Span, deadline: Int) -> Bool {
  slot.length() == job.length() and job.start <= slot.start and slot.end <= deadline
}

fn clash(timeline: Timeline, job: Span) -> Span? {
  timeline.duties.first_where(duty => duty.overlaps(job))
}

// A timeline without a job and with it.
type Trial { before: read Timeline, job: Span, after: Timeline }
  claim @after.rests == leftovers(@before.rests, @job, @before.shortest_rest)

fn Trial.new(timeline: Timeline, job: Span) -> Trial {
  Trial { before: timeline, job, after: timeline.with_duty(job) }
}

fn Trial.largest_shortfall(self, rules: Rules) -> Finding? {
  claim (result is none) == every rule: Rule { is_harmless(@before, @job, rules.demand(rule)) }

  Rule.all.filter_map(rule => @worst_shortfall(rules, rule)).max_by(worst => worst.shortfall())
}

fn Trial.worst_shortfall(self, rules: Rules, rule: Rule) -> Finding? {
  claim (result is none) == is_harmless(@before, @job, rules.demand(rule))

  demand = rules.demand(rule)
  var worst = examine(@after, rules, rule, try @next_short(rules, rule, all_time.start))
  while @next_below(demand, worst.rest, worst.start + 1) is some(start) {
    worst = examine(@after, rules, rule, start)
  }

  worst
}

fn Trial.next_short(self, rules: Rules, rule: Rule, from: Minute) -> Minute? {
  demand = rules.demand(rule)
  @next_below(demand, demand.needed, from)
}

// Returns the first window from `from` on that the job affects and leaves below `bar`.
fn Trial.next_below(self, demand: Demand, bar: Int, from: Minute) -> Minute? {
  claim if result is some(found) {
    from <= found and falls_below(@before, @job, demand, found, bar)
  }

  claim if result is none {
    every start: Minute {
      start < from or not falls_below(@before, @job, demand, start, bar)
    }
  }

  first = @job.start - @before.shortest_rest - demand.window + 1
  stop = @job.end + @before.shortest_rest
  prove every start: Minute {
    if start < first or start >= stop { not falls_below(@before, @job, demand, start, bar) }
  } by {
    distant_duty_is_ignored(@before, @job, demand, start)
  }

  var next = max(from, first)
  loop {
    invariant from <= next
    invariant every start in from..next { not falls_below(@before, @job, demand, start, bar) }

    start = try first_below(@after, demand, bar, next, stop)
    if @affects(demand, start) { return start }
    next = start + 1
  }
}

fn Trial.affects(self, demand: Demand, start: Minute) -> Bool {
  @job.start - demand.window < start < @job.end
    or rest_in(@after, demand, start) < rest_in(@before, demand, start)
}
