import ./model
import ./samples { day, hour, hours, rotation, timeline_of, usual_rules }

const fortnight = hours(0, 14 * 24)

// The shortfalls under the daily, weekly, longest and pieces rules, in that order.
fn shortfalls(duties: [Span]) -> List<Int> {
  audit(timeline_of(duties), usual_rules, fortnight).map(finding => finding.shortfall())
}

test "the usual watch systems keep every rule" {
  expect shortfalls([]) == [0, 0, 0, 0]
  expect shortfalls(rotation(12, 24, days: 14)) == [0, 0, 0, 0]
  expect shortfalls(rotation(4, 12, days: 14)) == [0, 0, 0, 0]
}

test "a shortfall is found though both calendar days look fine" {
  timeline = timeline_of([hours(14, 24), hours(24, 34)])
  for rule in Rule.all {
    expect examine(timeline, usual_rules, rule, 0).shortfall() == 0
    expect examine(timeline, usual_rules, rule, day).shortfall() == 0
  }

  expect worst_window(timeline, usual_rules, :daily_total, fortnight)
    == Finding { rule: :daily_total, start: 10 * hour, rest: 4 * hour, needed: 10 * hour }
}

test "thirteen hours a day is exactly 77 hours of rest, and a minute more is a minute short" {
  watches = rotation(13, 24, days: 14)
  expect shortfalls(watches)[1] == 0
  expect shortfalls(watches + [Span { start: 13 * hour, end: 13 * hour + 1 }])[1] == 1
}

test "naps don't make up a day's rest" {
  naps = [Span { start: 0, end: 7 * hour }, Span { start: 8 * hour - 1, end: 14 * hour + 30 }]
  expect shortfalls(naps)[0] == 30
  expect shortfalls([hours(0, 7), naps[1], hours(7, 8)])[0] == 30
  expect shortfalls([hours(0, 7), Span { ..naps[1], start: 8 * hour }])[0] == 0
}

test "enough rest in too many pieces is a shortfall" {
  expect shortfalls(rotation(6, 12, days: 14)) == [0, 0, 0, hour]
  expect shortfalls(rotation(4, 8, days: 14)) == [0, 0, 2 * hour, 2 * hour]
}

test "each piece that the ship allows counts, and no more" {
  // Three hours on and one off leaves any day six hours of rest, in six pieces or seven.
  max_pieces = each(1..=8)
  rules = Rules { ..usual_rules, max_pieces }
  worst = worst_window(timeline_of(rotation(3, 4, days: 14)), rules, :pieces, fortnight)
  expect worst.rest == if max_pieces == 6 { 5 * hour + 30 } else { min(max_pieces, 6) * hour }
}

test "a window that begins before the cruise can be the worst" {
  worst = worst_window(timeline_of([hours(0, 14)]), usual_rules, :longest, fortnight)
  expect worst.start == -5 * hour and worst.rest == 5 * hour
}

type Start = Int where 0 <= it < 2 * day
type Length = Int where 1 <= it <= 8 * hour
type Nap = Int where 0 <= it <= 2 * hour

test "the worst window agrees with the model" (shifts: [(Start, Length); 6], nap: Nap, rule: Rule) {
  set_time_limit(120s)
  cruise = Span { start: 0, end: 2 * day + 8 * hour }
  duties = shifts.map(((start, length)) => Span { start, end: start + length })
  first = 1 - if rule is :weekly_total { 7 * day } else { day }
  (rests, needed) = model.every_window(duties, nap, usual_rules, rule, first, cruise.end)
  at = try rests.find_min_by(rest => rest)
  expect worst_window(timeline_of(duties, nap), usual_rules, rule, cruise)
    == Finding { rule, start: first + at, rest: rests[at], needed }
}

// This is the strict reading that NOTES.md asks about.
test "a window that holds half of two long sleeps holds no long sleep" {
  drill = Span { start: 37 * hour, end: 37 * hour + 30 }
  expect shortfalls(rotation(8, 24, days: 14) + [drill]) == [0, 0, 45, 0]
}
