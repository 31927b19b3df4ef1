// Puts the library's answers into words.

pub module

import printf
import unicode
import ./audit { Finding, audit, keeps_rules, worst_window }
import ./clock { Length, Time }
import ./offer { Obstacle, can_take, earliest_slot, is_postponement, is_reason, obstacle }
import ./plan { Person, Plan }
import ./rules { Rule, Rules }
import ./span { Span }

// `is_good` says that the news is good, so that a script doesn't have to read the text.
pub data Report { text: Text, is_good: Bool }

// Lists each person's worst window under each rule. The news is good if nobody is short.
pub fn check(plan: Plan) -> Report {
  claim result.is_good
    == every person in plan.people { keeps_rules(person.timeline, plan.rules, plan.cruise) }

  // Everyone gets their worst window under each rule, and just those who are short are named.
  claim any check_text(printed, named) returned text {
    result.text == text
      and printed == plan.people.flat_map(person => worst_rows(person, plan))
      and named == plan.people.filter(person => is_short(person, plan)).map(person => person.name)
  }

  var rows = List<List<Text>>()
  var tired = List<Text>()
  for at, person in plan.people {
    invariant rows == plan.people[..at].flat_map(done => worst_rows(done, plan))
    invariant tired == plan.people[..at].filter(done => is_short(done, plan)).map(done => done.name)

    findings = audit(person.timeline, plan.rules, plan.cruise)
    rows.append(findings.map(finding => finding_row(person.name, finding, plan.rules)))
    if findings.any(finding => finding.shortfall() > 0) { tired.push(person.name) }
  }

  Report { text: check_text(rows, tired), is_good: tired.is_empty() }
}

spec fn worst_rows(person: Person, plan: Plan) -> [List<Text>] {
  Rule.all.map(rule => {
    worst = worst_window(person.timeline, plan.rules, rule, plan.cruise)
    finding_row(person.name, worst, plan.rules)
  })
}

spec fn is_short(person: Person, plan: Plan) -> Bool {
  not keeps_rules(person.timeline, plan.rules, plan.cruise)
}

fn check_text(rows: [List<Text>], tired: [Text]) -> Text {
  header: List<Text> = ["Name", "Rule", "Worst window from", "Rest", "Needed", "Short by"]
  findings_table =
    unicode.format_table([header] + rows, [:left, :left, :left, :right, :right, :right])
  verdict = if tired.is_empty() {
    "Nobody is short of rest."
  } else {
    "Short of rest: {listed(tired)}"
  }

  "{findings_table}\n{verdict}\n"
}

fn finding_row(name: Str, finding: Finding, rules: Rules) -> List<Text> {
  var row: List<Text> = [
    name,
    rule_name(finding.rule, rules),
    "{Time { minute: finding.start }}",
    "{Length { minutes: finding.rest }}",
    "{Length { minutes: finding.needed }}",
  ]
  if finding.shortfall() > 0 { row.push("{Length { minutes: finding.shortfall() }}") }
  row
}

// Lists who can take a job, and when the others could. The news is good if someone can.
pub fn offers(plan: Plan, job: Span) -> Report {
  claim result.is_good == any person in plan.people { can_take(person.timeline, plan.rules, job) }

  // Everyone gets a row with their own answer, and just those who can take the job are named.
  claim any offers_text(printed, named) returned text {
    result.text == text
      and printed
        == plan.people.map(person => offer_row(person, answer_for(person, plan, job), plan.rules))
      and named == plan.people
        .filter(person => can_take(person.timeline, plan.rules, job))
        .map(person => person.name)
  }

  var rows = List<List<Text>>()
  var able = List<Text>()
  for person in plan.people {
    answer = answer_for(person, plan, job)
    rows.push(offer_row(person, answer, plan.rules))
    if answer is :as_asked { able.push(person.name) }
  }

  Report { text: offers_text(rows, able), is_good: not able.is_empty() }
}

type Answer = as_asked | refused(reason: Obstacle, later: Span?)

fn answer_for(person: Person, plan: Plan, job: Span) -> Answer {
  claim (result is :as_asked) == can_take(person.timeline, plan.rules, job)
  claim if result is :refused(reason, _) { is_reason(reason, person.timeline, plan.rules, job) }

  // A later time is one that they could take, and the job would still end within the cruise.
  claim if result is :refused(_, some(slot)) {
    slot.start > job.start and could_do_instead(person, plan, job, slot)
  }

  // It's the first such time, and it's only missing if there's none.
  claim if result is :refused(_, later) {
    every other: Span {
      if could_do_instead(person, plan, job, other) {
        later is some(slot) and slot.start <= other.start
      }
    }
  }

  reason = obstacle(person.timeline, plan.rules, job) else return :as_asked
  :refused(reason, earliest_slot(person.timeline, plan.rules, job, plan.cruise.end))
}

spec fn could_do_instead(person: Person, plan: Plan, job: Span, slot: Span) -> Bool {
  is_postponement(slot, job, plan.cruise.end) and can_take(person.timeline, plan.rules, slot)
}

fn offer_row(person: Person, answer: Answer, rules: Rules) -> List<Text> {
  match answer {
    :as_asked => [person.name, "as asked"]
    :refused(reason, none) => [person.name, "not this cruise", explain(reason, person, rules)]
    :refused(reason, some(later)) => [
      person.name,
      "{Time { minute: later.start }}",
      explain(reason, person, rules),
    ]
  }
}

fn offers_text(rows: [List<Text>], able: [Text]) -> Text {
  header: List<Text> = ["Name", "Can start", "Why not as asked"]
  verdict = if able.is_empty() {
    "Nobody can take it as asked."
  } else {
    "Can take it: {listed(able)}"
  }

  "{unicode.format_table([header] + rows, [])}\n{verdict}\n"
}

fn explain(found: Obstacle, person: Person, rules: Rules) -> Text {
  match found {
    :on_duty(span) => {
      duty = person.duties.first_where(duty => duty.span == span)
        else panic("a clash is with one of the person's own duties")
      "{duty.what} from {Time { minute: span.start }} to {Time { minute: span.end }}"
    }
    :short_of_rest(finding) => {
      shortfall = Length { minutes: finding.shortfall() }
      "{rule_name(finding.rule, rules)} would be {shortfall} short from {Time { minute: finding.start }}"
    }
  }
}

fn rule_name(rule: Rule, rules: Rules) -> Text {
  match rule {
    :daily_total => "rest in a day"
    :weekly_total => "rest in a week"
    :longest => "longest rest"
    :pieces => "rest in {rules.max_pieces.with_noun("piece", "pieces")}"
  }
}

fn listed(names: [Text]) -> Text { printf.replace_control_chars(names.join(", ")) }
