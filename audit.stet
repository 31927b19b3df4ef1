// Finds a person's worst window under each rule.

pub module

import ./rules { Rule, Rules }
import ./span { Minute, Span }
import ./timeline { Timeline }
import ./window { counted, first_below, rest_in }

// How one window fares under one rule. `rest` and `needed` are in minutes.
pub data Finding { rule: Rule, start: Minute, rest: Int, needed: Int }

pub fn Finding.shortfall(self) -> Int {
  claim if @rest >= @needed { result == 0 } else { @rest + result == @needed }

  max(@needed - @rest, 0)
}

pub fn examine(timeline: Timeline, rules: Rules, rule: Rule, start: Minute) -> Finding {
  claim is_exact(result, timeline, rules) and result.rule == rule and result.start == start

  demand = rules.demand(rule)
  Finding { rule, start, rest: rest_in(timeline, demand, start), needed: demand.needed }
}

pub spec fn is_exact(finding: Finding, timeline: Timeline, rules: Rules) -> Bool {
  demand = rules.demand(finding.rule)
  finding.rest == counted(timeline.rests, demand, finding.start) and finding.needed == demand.needed
}

// Returns the window with the least rest, among all that overlap the cruise. Those that reach past
// an end of it matter too, since their edge can cut the only long sleep in two.
pub fn worst_window(timeline: Timeline, rules: Rules, rule: Rule, cruise: Span) -> Finding {
  spec asked = rules.demand(rule)
  claim result.rule == rule and is_exact(result, timeline, rules)
  claim cruise.start - asked.window < result.start < cruise.end

  // No window is worse, whatever minute it starts at, and a tie goes to the earliest.
  claim every start in cruise.start - asked.window + 1..cruise.end {
    counted(timeline.rests, asked, start) >= result.rest
      and if start < result.start { counted(timeline.rests, asked, start) > result.rest }
  }

  demand = rules.demand(rule)
  first = cruise.start - demand.window + 1
  var worst = examine(timeline, rules, rule, first)
  loop {
    // Every earlier window holds more rest than the worst so far.
    invariant every start in first..worst.start {
      counted(timeline.rests, demand, start) > worst.rest
    }

    start = first_below(timeline, demand, worst.rest, worst.start + 1, cruise.end) else return worst
    worst = examine(timeline, rules, rule, start)
  }
}

// Returns the worst window under each rule.
pub fn audit(timeline: Timeline, rules: Rules, cruise: Span) -> List<Finding> {
  claim result.size == Rule.all.size
  claim every at, rule in Rule.all { result[at] == worst_window(timeline, rules, rule, cruise) }
  claim result.all(finding => finding.shortfall() == 0) == keeps_rules(timeline, rules, cruise)

  Rule.all.map(rule => worst_window(timeline, rules, rule, cruise))
}

pub spec fn keeps_rules(timeline: Timeline, rules: Rules, cruise: Span) -> Bool {
  every rule: Rule {
    demand = rules.demand(rule)
    every start in cruise.start - demand.window + 1..cruise.end {
      counted(timeline.rests, demand, start) >= demand.needed
    }
  }
}
