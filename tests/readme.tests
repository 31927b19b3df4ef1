// The example in README.md. It imports the library by name, so it sees only what a user would.
import rest { Rules, Span, Timeline }
import rest/audit
import rest/offer

test "sixteen hours of work is two too many" {
  ship = Rules { daily_rest: 600, weekly_rest: 4620, longest_rest: 240, max_pieces: 2 }
  cruise = Span { start: 0, end: 10 * 1440 }
  ana = Timeline(shortest_rest: 60).with_duty(Span { start: 960, end: 1920 })
  expect audit.worst_window(ana, ship, :daily_total, cruise).shortfall() == 120

  job = Span { start: 2000, end: 2060 }
  expect offer.earliest_slot(ana, ship, job, cruise.end) == Span { start: 2520, end: 2580 }
}
