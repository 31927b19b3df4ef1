// Returns the rests between these duties, without the endless ones before and after them.
fn breaks(shortest: ShortestRest, duties: [(Minute, Minute)]) -> List<(Minute, Minute)> {
  var timeline = Timeline(shortest)
  for (start, end) in duties { timeline = timeline.with_duty(Span { start, end }) }
  timeline.rests[1..timeline.rests.size - 1].map(rest => (rest.start, rest.end))
}

test "someone with no duties is always at rest" { expect Timeline(60).rests == [all_time] }

test "a break counts from exactly the minimum length" {
  expect breaks(60, [(0, 100), (160, 200)]) == [(100, 160)]
  expect breaks(60, [(0, 100), (159, 200)]) == []
}

test "a drill can turn a rest into two naps" {
  expect breaks(60, [(0, 100), (220, 300), (150, 170)]) == []
}

test "duties may be unsorted, touch, overlap or repeat" {
  duties: List<(Minute, Minute)> = [(500, 600), (0, 100), (100, 150), (120, 200), (500, 600)]
  expect breaks(0, duties) == [(200, 500)]
}
