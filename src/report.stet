// Puts the library's answers into words.
import printf
import unicode
import ./audit { Finding, audit, keeps_rules, worst_window }
import ./clock { Length, Time }
import ./offer { Obstacle, can_take, earliest_slot, obstacle }
import ./plan { Person, Plan }
import ./rules { Rule, Rules }
import ./span { Span }

// `is_good` says that the news is good, so that a script doesn't have to read the text.
pub data Report { text: Text, is_good: Bool }

// Lists each person's worst window under each rule. The news is good if nobody is short.
pub fn check(plan: Plan) -> Report {
  claim result.is_good
    == every person in plan.people { keeps_rules(person.timeline, plan.rules, plan.cruise) }

  // Everyone gets their worst window under each rule, and just those who are short are named.
  claim any check_text(printed, named) returned text {
    result.text == text
      and printed == plan.people.flat_map(person => worst_rows(person, plan))
      and named == plan.people.filter(person => is_short(person, plan)).map(person => person.name)
  }

  var rows = List<List<Text>>()
  var tired = List<Text>()
  for at, person in plan.people {
    invariant rows == plan.people[..at].flat_map(done => worst_rows(done, plan))
    invariant tired == plan.people[..at].filter(done => is_short(done, plan)).map(done => done.name)

    findings = audit(person.timeline, plan.rules, plan.cruise)
    own_rows = findings.map(finding => finding_row(person.name, finding, plan.rules))
    prove own_rows == worst_rows(person, plan)
    rows.append(own_rows)
    if findings.any(finding => finding.shortfall() > 0) { tired.push(person.name) }
  }

  Report { text: check_text(rows, tired), is_good: tired.is_empty() }
}

spec fn worst_rows(person: Person, plan: Plan) -> [List<Text>] {
  Rule.all.map(rule => {
    worst = worst_window(person.timeline, plan.rules, rule, plan.cruise)
    finding_row(person.name, worst, plan.rules)
  })
}

spec fn is_short(person: Person, plan: Plan) -> Bool {
  not keeps_rules(person.timeline, plan.rules, plan.cruise)
}

fn check_text(rows: [List<Text>], tired: [Text]) -> Text {
  header: List<Text> = ["Name", "Rule", "Worst window from", "Rest", "Needed", "Short by"]
  findings_table =
    unicode.format_table([header] + rows, [:left, :left, :left, :right, :right, :right])
  verdict = if tired.is_empty() {
    "Nobody is short of rest."
  } else {
    "Short of rest: {listed(tired)}"
  }

  "{findings_table}\n{verdict}\n"
}

fn finding_row(name: Str, finding: Finding, rules: Rules) -> List<Text> {
  var row: List<Text> = [
    name,
    rule_name(finding.rule, rules),
    "{Time { minute: finding.start }}",
    "{Length { minutes: finding.rest }}",
    "{Length { minutes: finding.needed }}",
  ]
  if finding.shortfall() > 0 { row.push("{Length { minutes: finding.shortfall() }}") }
  row
}

// Lists who can take a job, and when the others could. The news is good if someone can.
pub fn offers(plan: Plan, job: Span) -> Report {
  claim result.is_good == any person in plan.people { can_take(person.timeline, plan.rules, job) }

  var rows: List<List<Text>> = [["Name", "Can start", "Why not as asked"]]
  var able = List<Text>()
  for person in plan.people {
    if obstacle(person.timeline, plan.rules, job) is some(found) {
      slot = earliest_slot(person.timeline, plan.rules, job, plan.cruise.end)
      when: Text = if slot is some(later) {
        "{Time { minute: later.start }}"
      } else {
        "not this cruise"
      }

      rows.push([person.name, when, explain(found, person, plan.rules)])
    } else {
      rows.push([person.name, "as asked"])
      able.push(person.name)
    }
  }

  verdict = if able.is_empty() {
    "Nobody can take it as asked."
  } else {
    "Can take it: {listed(able)}"
  }

  Report { text: "{unicode.format_table(rows, [])}\n{verdict}\n", is_good: not able.is_empty() }
}

fn explain(found: Obstacle, person: Person, rules: Rules) -> Text {
  match found {
    :on_duty(span) => {
      duty = person.duties.first_where(duty => duty.span == span)
        else panic("a clash is with one of the person's own duties")
      "{duty.what} from {Time { minute: span.start }} to {Time { minute: span.end }}"
    }
    :short_of_rest(finding) => {
      shortfall = Length { minutes: finding.shortfall() }
      "{rule_name(finding.rule, rules)} would be {shortfall} short from {Time { minute: finding.start }}"
    }
  }
}

fn rule_name(rule: Rule, rules: Rules) -> Text {
  match rule {
    :daily_total => "rest in a day"
    :weekly_total => "rest in a week"
    :longest => "longest rest"
    :pieces => "rest in {rules.max_pieces.with_noun("piece", "pieces")}"
  }
}

fn listed(names: [Text]) -> Text { printf.replace_control_chars(names.join(", ")) }
