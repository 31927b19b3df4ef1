import ./model
import ./samples { day, hour, hours, rotation, timeline_of, usual_rules }

const daily_only = Rules { ..usual_rules, weekly_rest: 0, longest_rest: 0, max_pieces: 99 }

test "nobody is offered a job during their own duty" {
  timeline = timeline_of([hours(8, 12)])
  expect obstacle(timeline, usual_rules, hours(11, 13)) == :on_duty(hours(8, 12))
  expect obstacle(timeline, usual_rules, hours(12, 13)) is none
  expect obstacle(timeline, usual_rules, hours(7, 8)) is none
}

test "a refusal names a duty that clashes, and the first one listed if several do" {
  timeline = timeline_of([hours(0, 4), hours(11, 20), hours(8, 12)])
  expect obstacle(timeline, usual_rules, hours(4, 13)) == :on_duty(hours(11, 20))
}

test "a refusal names the rule with the largest shortfall" {
  (rules, expected) = each(
    (Rules { ..daily_only, daily_rest: 17 * hour }, Rule.daily_total),
    (Rules { ..daily_only, daily_rest: 17 * hour, weekly_rest: 162 * hour }, Rule.weekly_total),
    (Rules { ..daily_only, daily_rest: 17 * hour, longest_rest: 9 * hour }, Rule.longest),
    (Rules { ..daily_only, daily_rest: 17 * hour, max_pieces: 2 }, Rule.pieces),
  )
  found = obstacle(timeline_of([hours(0, 4)]), rules, hours(6, 10))
  expect found is some(:short_of_rest(finding)) and finding.rule == expected
  expect found == model_obstacle([hours(0, 4)], hour, rules, hours(6, 10))
}

test "a well-rested person is refused if the job would spoil a later watch" {
  timeline = timeline_of([hours(10, 22)])
  expect obstacle(timeline, daily_only, hours(0, 2)) is none
  expect obstacle(timeline, daily_only, hours(0, 3))
    == :short_of_rest(Finding { rule: :daily_total, start: -2 * hour, rest: 9 * hour, needed: 600 })
}

test "a job is refused if it would spoil the week ahead" {
  timeline = timeline_of(rotation(13, 24, days: 7))
  expect obstacle(timeline, Rules { ..daily_only, weekly_rest: 77 * hour }, hours(-9, -8))
    is some(:short_of_rest(Finding { rule: :weekly_total, rest: 4560, .. }))
}

test "a job costs the nap that it leaves beside it" {
  timeline = timeline_of([hours(0, 13)])
  job = Span { start: 13 * hour + 45, end: 14 * hour + 15 }
  expect obstacle(timeline, daily_only, job) is some(:short_of_rest(Finding { rest: 585, .. }))
}

test "a shortfall elsewhere in the cruise doesn't rule anyone out" {
  timeline = timeline_of([hours(0, 20)])
  expect obstacle(timeline, usual_rules, hours(72, 74)) is none
}

test "someone who's already short gets no more work, even in a gap that wasn't rest" {
  timeline = timeline_of([hours(0, 8), hours(9, 16)], shortest_rest: 2 * hour)
  expect obstacle(timeline, usual_rules, hours(8, 9)) is some(:short_of_rest(_))
}

type Start = Int where 0 <= it < 2 * day
type Length = Int where 1 <= it <= 7 * hour
type Nap = Int where 0 <= it <= 2 * hour

fn span_of(shift: (Start, Length)) -> Span { Span { start: shift.0, end: shift.0 + shift.1 } }

// Two days of work can break this weekly rule.
const short_trip_rules = Rules { ..usual_rules, weekly_rest: 145 * hour }

test "an obstacle agrees with the model" (
  shifts: [(Start, Length); 4],
  wanted: (Start, Length),
  nap: Nap,
) {
  set_time_limit(120s)
  duties = shifts.map(shift => span_of(shift))
  job = span_of(wanted)
  expect obstacle(timeline_of(duties, nap), short_trip_rules, job)
    == model_obstacle(duties, nap, short_trip_rules, job)
}

// Of equal reasons, this keeps the first duty, or else the first rule and its earliest window.
fn model_obstacle(duties: [Span], nap: Int, rules: Rules, job: Span) -> Obstacle? {
  for duty in duties {
    if max(duty.start, job.start) < min(duty.end, job.end) { return :on_duty(duty) }
  }

  var found: Obstacle? = none
  var largest = 0
  for rule in Rule.all {
    length = if rule is :weekly_total { 7 * day } else { day }
    (before, needed) = model.every_window(duties, nap, rules, rule, -length, 3 * day)
    (after, _) = model.every_window(duties + [job], nap, rules, rule, -length, 3 * day)
    for at, rest in after {
      start = at - length
      overlaps = start < job.end and job.start < start + length
      if (overlaps or rest < before[at]) and needed - rest > largest {
        largest = needed - rest
        found = :short_of_rest(Finding { rule, start, rest, needed })
      }
    }
  }

  found
}

test "the earliest slot is exact to the minute" {
  timeline = timeline_of([hours(0, 13)])

  // Any day that holds the whole watch has room for one more hour of work.
  expect earliest_slot(timeline, daily_only, Span { start: 5 * hour, end: 6 * hour + 7 }, 3 * day)
    == Span { start: 23 * hour, end: day + 7 }
  expect earliest_slot(timeline, daily_only, hours(5, 6), 3 * day) == hours(13, 14)
}

test "a slot has to end by the deadline" {
  timeline = timeline_of([hours(0, 13)])
  expect earliest_slot(timeline, daily_only, hours(5, 6), 14 * hour) == hours(13, 14)
  expect earliest_slot(timeline, daily_only, hours(5, 6), 14 * hour - 1) is none
}

test "a job that's too long for anyone has no slot" {
  expect earliest_slot(timeline_of([]), usual_rules, hours(0, 15), 10 * day) is none
}

test "the earliest slot is the first minute with no obstacle" (
  shifts: [(Start, Length); 6],
  wanted: (Start, Length),
  nap: Nap,
) {
  set_time_limit(120s)
  timeline = timeline_of(shifts.map(shift => span_of(shift)), nap)
  var slot = span_of(wanted)
  found = earliest_slot(timeline, short_trip_rules, slot, 3 * day)
  while slot.end <= 3 * day and obstacle(timeline, short_trip_rules, slot) is not none {
    slot = Span { start: slot.start + 1, end: slot.end + 1 }
  }

  expect found == if slot.end <= 3 * day { some(slot) } else { none }
}
