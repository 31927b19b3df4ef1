// Puts the library's answers into words.
import printf
import unicode
import ./audit { Finding, audit, keeps_rules }
import ./clock { Length, Time }
import ./plan { Plan }
import ./rules { Rule, Rules }

// `is_good` says that the news is good, so that a script doesn't have to read the text.
pub data Report { text: Text, is_good: Bool }

// Lists each person's worst window under each rule. The news is good if nobody is short.
pub fn check(plan: Plan) -> Report {
  claim result.is_good
    == every person in plan.people { keeps_rules(person.timeline, plan.rules, plan.cruise) }

  var rows: List<List<Text>> = [["Name", "Rule", "Worst window from", "Rest", "Needed", "Short by"]]
  var tired = List<Text>()
  for person in plan.people {
    findings = audit(person.timeline, plan.rules, plan.cruise)
    for finding in findings { rows.push(finding_row(person.name, finding, plan.rules)) }
    if findings.any(finding => finding.shortfall() > 0) { tired.push(person.name) }
  }

  findings_table = unicode.format_table(rows, [:left, :left, :left, :right, :right, :right])
  verdict = if tired.is_empty() {
    "Nobody is short of rest."
  } else {
    "Short of rest: {listed(tired)}"
  }

  Report { text: "{findings_table}\n{verdict}\n", is_good: tired.is_empty() }
}

fn finding_row(name: Str, finding: Finding, rules: Rules) -> List<Text> {
  var row: List<Text> = [
    name,
    rule_name(finding.rule, rules),
    "{Time { minute: finding.start }}",
    "{Length { minutes: finding.rest }}",
    "{Length { minutes: finding.needed }}",
  ]
  if finding.shortfall() > 0 { row.push("{Length { minutes: finding.shortfall() }}") }
  row
}

fn rule_name(rule: Rule, rules: Rules) -> Text {
  match rule {
    :daily_total => "rest in a day"
    :weekly_total => "rest in a week"
    :longest => "longest rest"
    :pieces => "rest in {rules.max_pieces.with_noun("piece", "pieces")}"
  }
}

fn listed(names: [Text]) -> Text { printf.replace_control_chars(names.join(", ")) }
