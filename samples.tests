// Rules and timelines that several modules' tests use.
import ./rules { Rules }
import ./span { Span }
import ./timeline { ShortestRest, Timeline }

pub const hour = 60
pub const day = 24 * hour

pub const usual_rules = Rules {
  daily_rest: 10 * hour,
  weekly_rest: 77 * hour,
  longest_rest: 6 * hour,
  max_pieces: 2,
}

pub fn hours(start: Int, end: Int) -> Span { Span { start: start * hour, end: end * hour } }

pub fn timeline_of(duties: [Span], shortest_rest: ShortestRest = hour) -> Timeline {
  var timeline = Timeline(shortest_rest)
  for duty in duties { timeline = timeline.with_duty(duty) }
  timeline
}

// Watches that last `on` hours and begin every `period` hours, starting at minute 0.
pub fn rotation(on: Int, period: Int, days: Int) -> List<Span> {
  List.filled_by(days * 24 / period, n => hours(n * period, n * period + on))
}
