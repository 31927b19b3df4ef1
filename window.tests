import ./model
import ./rules { Rule, Rules }
import ./samples { hour, hours, rotation, timeline_of, usual_rules }

fn hours_of_rest(duties: [Span], rule: Rule, start_hour: Int) -> Int {
  rest_in(timeline_of(duties), usual_rules.demand(rule), start_hour * hour) / hour
}

test "each rule counts its own part of a day's rest" {
  duties = [hours(-5, 0), hours(2, 6), hours(13, 18), hours(21, 30)]  // Rests of 2h, 7h and 3h.
  expect hours_of_rest(duties, :daily_total, 0) == 12
  expect hours_of_rest(duties, :longest, 0) == 7
  expect hours_of_rest(duties, :pieces, 0) == 10
  expect hours_of_rest(duties, :weekly_total, 0) == 12 + 168 - 30
}

test "a window holds only its own part of a rest" {
  expect hours_of_rest(rotation(6, 12, days: 3), :daily_total, 9) == 12
  expect hours_of_rest(rotation(6, 12, days: 3), :pieces, 9) == 9
}

test "the last minutes of a long sleep aren't a nap" {
  expect rest_in(timeline_of([hours(0, 48)]), usual_rules.demand(:daily_total), -10) == 10
}

type Small = Int where 0 <= it <= 60
type Few = Int where 1 <= it <= 6

test "a window agrees with the model" (
  shifts: List<(Small, Few)>,
  shortest: Few,
  pieces: Few?,
  start: Small,
) {
  duties = shifts.map(((from, length)) => Span { start: from, end: from + length })
  demand = Demand { window: 30, pieces: pieces.map(count => Pieces(count)), needed: 0 }
  resting = model.resting_minutes(duties, shortest, start - 15, start + 15)
  expect rest_in(timeline_of(duties, shortest), demand, start - 15)
    == model.rest_among(resting, demand.pieces)
}

test "each rule agrees with the model, whatever the ship's numbers" (
  shifts: List<(Small, Few)>,
  drawn: Rules,
  max_pieces: Few,
  rule: Rule,
) {
  rules = Rules { ..drawn, max_pieces }
  duties = shifts.map(((from, length)) => Span { start: 24 * from, end: 24 * from + 7 * length })
  demand = rules.demand(rule)
  (rests, needed) = model.every_window(duties, 20, rules, rule, 0, 1)
  expect rest_in(timeline_of(duties, 20), demand, 0) == rests[0]
  expect demand.needed == needed
}
