// Decides whether a person can take an unplanned job, and when they could.

pub module

import ./audit { Finding, examine, is_exact }
import ./rules { Demand, Rule, Rules }
import ./span { Minute, Span, all_time }
import ./timeline { Timeline, is_free, leftovers }
import ./window { counted, distant_duty_is_ignored, first_below, rest_in }

// Why someone can't take a job. A Finding is a window as it would be with the job in it.
pub type Obstacle = on_duty(Span) | short_of_rest(Finding)

// Someone can take a job if they're free for it, and no window that it affects ends up short. So a
// shortfall at some other point in the cruise doesn't rule them out.
pub spec fn can_take(timeline: Timeline, rules: Rules, job: Span) -> Bool {
  is_free(timeline.duties, job)
    and every rule: Rule { is_harmless(timeline, job, rules.demand(rule)) }
}

spec fn is_harmless(timeline: Timeline, job: Span, demand: Demand) -> Bool {
  every start: Minute { not falls_below(timeline, job, demand, start, demand.needed) }
}

// Says whether a job affects a window, and leaves it less than `bar` minutes of rest. It can affect
// one that it doesn't overlap, by turning the rest beside it into a nap.
spec fn falls_below(timeline: Timeline, job: Span, demand: Demand, start: Int, bar: Int) -> Bool {
  after = counted(leftovers(timeline.rests, job, timeline.shortest_rest), demand, start)
  overlaps = job.start - demand.window < start < job.end
  after < bar and (overlaps or after < counted(timeline.rests, demand, start))
}

// A refusal names a duty that clashes if there is one, and otherwise the largest shortfall.
pub spec fn is_reason(found: Obstacle, timeline: Timeline, rules: Rules, job: Span) -> Bool {
  match found {
    :on_duty(duty) => timeline.duties.has(duty) and duty.overlaps(job)
    :short_of_rest(finding) =>
      is_free(timeline.duties, job) and is_largest_shortfall(finding, timeline, rules, job)
  }
}

spec fn is_largest_shortfall(
  finding: Finding,
  timeline: Timeline,
  rules: Rules,
  job: Span,
) -> Bool {
  is_worst_shortfall(finding, timeline, job, rules.demand(finding.rule))
    and every rule: Rule, start: Minute {
      demand = rules.demand(rule)
      not falls_below(timeline, job, demand, start, demand.needed - (finding.needed - finding.rest))
    }
}

// The finding is exact, and is the earliest of the worst windows that the job leaves short.
spec fn is_worst_shortfall(
  finding: Finding,
  timeline: Timeline,
  job: Span,
  demand: Demand,
) -> Bool {
  after = leftovers(timeline.rests, job, timeline.shortest_rest)
  finding.rest == counted(after, demand, finding.start)
    and finding.needed == demand.needed
    and falls_below(timeline, job, demand, finding.start, demand.needed)
    and every start: Minute {
      bar = if start < finding.start { finding.rest + 1 } else { finding.rest }
      not falls_below(timeline, job, demand, start, bar)
    }
}

// Returns a duty that clashes with the job, or else the largest shortfall that the job would leave.
pub fn obstacle(timeline: Timeline, rules: Rules, job: Span) -> Obstacle? {
  claim (result is none) == can_take(timeline, rules, job)
  claim if result is some(found) { is_reason(found, timeline, rules, job) }

  // Taking the job causes no shortfall and deepens none, before the job or after it.
  claim if result is none {
    every rule: Rule, start: Minute {
      demand = rules.demand(rule)
      counted(timeline.with_duty(job).rests, demand, start)
        >= min(demand.needed, counted(timeline.rests, demand, start))
    }
  }

  if clash(timeline, job) is some(duty) { return :on_duty(duty) }
  :short_of_rest(try Trial(timeline, job).largest_shortfall(rules))
}

// Returns the job at its first possible time, from its own start on, that ends by `deadline`.
pub fn earliest_slot(timeline: Timeline, rules: Rules, job: Span, deadline: Minute) -> Span? {
  claim if result is some(slot) {
    is_postponement(slot, job, deadline) and can_take(timeline, rules, slot)
  }

  // No chance is missed.
  claim every other: Span {
    if is_postponement(other, job, deadline) and can_take(timeline, rules, other) {
      result is some(slot) and slot.start <= other.start
    }
  }

  // The window that ruled out the last try. It, or one just after it, usually rules out the next.
  var suspect: (Rule, Minute)? = none
  var start = job.start
  while start + job.length() <= deadline {
    // Every earlier start has been ruled out.
    invariant every other: Span {
      if is_postponement(other, job, deadline) and other.start < start {
        not can_take(timeline, rules, other)
      }
    }

    slot = Span { start, end: start + job.length() }
    if clash(timeline, slot) is some(duty) {
      start = duty.end
      continue
    }

    trial = Trial(timeline, slot)
    if suspect is some((rule, from)) and trial.next_short(rules, rule, from) is some(window) {
      suspect = (rule, window)
    } else {
      largest = trial.largest_shortfall(rules) else return slot
      suspect = (largest.rule, largest.start)
    }

    start += 1
  }

  none
}

pub spec fn is_postponement(slot: Span, job: Span, deadline: Int) -> Bool {
  slot.length() == job.length() and job.start <= slot.start and slot.end <= deadline
}

fn clash(timeline: Timeline, job: Span) -> Span? {
  timeline.duties.first_where(duty => duty.overlaps(job))
}

// A timeline without a job and with it.
type Trial { before: read Timeline, job: Span, after: Timeline }
  claim @after.rests == leftovers(@before.rests, @job, @before.shortest_rest)

fn Trial.new(timeline: Timeline, job: Span) -> Trial {
  Trial { before: timeline, job, after: timeline.with_duty(job) }
}

fn Trial.largest_shortfall(self, rules: Rules) -> Finding? {
  claim (result is none) == every rule: Rule { is_harmless(@before, @job, rules.demand(rule)) }
  claim if result is some(finding) { is_largest_shortfall(finding, @before, rules, @job) }

  Rule.all.filter_map(rule => @worst_shortfall(rules, rule)).max_by(worst => worst.shortfall())
}

fn Trial.worst_shortfall(self, rules: Rules, rule: Rule) -> Finding? {
  claim (result is none) == is_harmless(@before, @job, rules.demand(rule))
  claim if result is some(finding) {
    finding.rule == rule and is_worst_shortfall(finding, @before, @job, rules.demand(rule))
  }

  demand = rules.demand(rule)
  var worst = examine(@after, rules, rule, try @next_short(rules, rule, all_time.start))
  while @next_below(demand, worst.rest, worst.start + 1) is some(start) {
    invariant worst.rule == rule and is_exact(worst, @after, rules)
    invariant falls_below(@before, @job, demand, worst.start, demand.needed)
    invariant every earlier: Minute {
      earlier >= worst.start or not falls_below(@before, @job, demand, earlier, worst.rest + 1)
    }

    worst = examine(@after, rules, rule, start)
  }

  worst
}

fn Trial.next_short(self, rules: Rules, rule: Rule, from: Minute) -> Minute? {
  demand = rules.demand(rule)
  @next_below(demand, demand.needed, from)
}

// Returns the first window from `from` on that the job affects and leaves below `bar`.
fn Trial.next_below(self, demand: Demand, bar: Int, from: Minute) -> Minute? {
  claim if result is some(found) {
    from <= found and falls_below(@before, @job, demand, found, bar)
  }

  claim if result is none {
    every start: Minute {
      start < from or not falls_below(@before, @job, demand, start, bar)
    }
  }

  first = @job.start - @before.shortest_rest - demand.window + 1
  stop = @job.end + @before.shortest_rest
  prove every start: Minute {
    if start < first or start >= stop { not falls_below(@before, @job, demand, start, bar) }
  } by {
    distant_duty_is_ignored(@before, @job, demand, start)
  }

  var next = max(from, first)
  loop {
    invariant from <= next
    invariant every start in from..next { not falls_below(@before, @job, demand, start, bar) }

    start = try first_below(@after, demand, bar, next, stop)
    if @affects(demand, start) { return start }
    next = start + 1
  }
}

fn Trial.affects(self, demand: Demand, start: Minute) -> Bool {
  @job.start - demand.window < start < @job.end
    or rest_in(@after, demand, start) < rest_in(@before, demand, start)
}
