import ./timeline { ShortestRest }

const usual = """
  "cruise": \{"start": "1970-01-01T06:00", "end": "1970-01-04T02:00"},
  "rules": \{"daily_rest": "10h", "weekly_rest": "77h", "longest_rest": "6h", "max_pieces": 2,
    "shortest_rest": "45m"},
  "people": ["Ana", "Ben"]
  """

// A plan for Ana and Ben from hour 6 to hour 74, with these fields too.
fn source_with(fields: Str) -> Text { "\{{usual}, {fields}}" }

// Each person's duties, as hours.
fn duty_hours(fields: Str) -> List<List<(Int, Int)>> {
  Plan.read(source_with(fields)).people.map(person => {
    person.timeline.duties.map(duty => (duty.start / 60, duty.end / 60))
  })
}

fn refusal(source: Str) -> Text {
  _ = Plan.read(source) catch e { return e.message() }
  "accepted"
}

const work = `"work": [{"who": ["ben"], "start": "1970-01-01T07:00", "end": "1970-01-02T01:00"}]`

test "the rules are read in minutes" {
  plan = Plan.read(source_with(work))
  expect plan.rules
    == Rules { daily_rest: 600, weekly_rest: 4620, longest_rest: 360, max_pieces: 2 }
  expect plan.people.map(person => person.timeline.shortest_rest) == [45, 45]
}

test "any rules are read as they're written" (rules: Rules, shortest_rest: ShortestRest) {
  source = """
    \{"cruise": \{"start": "1970-01-01T06:00", "end": "1970-01-04T02:00"}, "people": ["Ana"],
    "rules": \{"daily_rest": "{rules.daily_rest}m", "weekly_rest": "{rules.weekly_rest}m",
      "longest_rest": "{rules.longest_rest}m", "max_pieces": {rules.max_pieces},
      "shortest_rest": "{shortest_rest}m"}}
    """
  plan = Plan.read(source)
  expect plan.rules == rules and plan.people[0].timeline.shortest_rest == shortest_rest
}

test "extra work goes to the people named, in any case" {
  expect duty_hours(work) == [[], [(7, 25)]]
}

test "a drill is for everyone unless it names people" {
  times = `"start": "1970-01-02T00:00", "end": "1970-01-02T01:00"`
  expect duty_hours("\"drills\": [\{{times}}]") == [[(24, 25)], [(24, 25)]]
  expect duty_hours("\"drills\": [\{{times}, \"who\": [\"Ana\"]}]") == [[(24, 25)], []]
}

test "a mistake is refused, with its place" {
  (from, to, expected) = each(
    (`"ben"`, `"Bob"`, "work[0]: Bob isn't one of the people"),
    (`["ben"]`, `[]`, "work[0].who: must name someone"),
    (`"Ana"`, `"BEN "`, "people: lists Ben twice"),
    (`"Ana"`, `" "`, "people[0]: can't be blank"),
    ("02T01:00", "01T07:00", "work[0]: must end after it starts"),
    ("02T01:00", "04T02:01", "work[0]: must be within the cruise"),
    ("04T02:00", "01T06:00", "cruise: must end after it starts"),
    ("01T07:00", "01T7", "work[0].start: must be a time such as 2027-03-01T14:30"),
    ("10h", "25h", "rules.daily_rest: can't be more than 24h"),
    ("77h", "169h", "rules.weekly_rest: can't be more than 168h"),
    (": 2,", ": 0,", "rules.max_pieces: must be at least 1"),
    (`"work"`, `"works"`, "works: line 4: works isn't allowed here. Did you mean work?"),
    (`"work"`, `"work": [], "work"`, "work: appears twice"),
  )
  expect refusal(source_with(work).replace(from, to)) == expected
}

fn watch(start: Str, end: Str, days: Str = "") -> Text {
  "\"watches\": [\{\"who\": [\"Ana\"], \"start\": \"{start}\", \"end\": \"{end}\"{days}}]"
}

test "a watch repeats every day" {
  expect duty_hours(watch("12:00", "24:00")) == [[(12, 24), (36, 48), (60, 72)], []]
  expect duty_hours(watch("12:00", "00:00")) == [[(12, 24), (36, 48), (60, 72)], []]
  expect duty_hours(watch("00:00", "24:00"))[0] == [(6, 24), (24, 48), (48, 72), (72, 74)]
}

test "a night watch covers the first and last hours of the cruise" {
  expect duty_hours(watch("20:00", "08:00"))[0] == [(6, 8), (20, 32), (44, 56), (68, 74)]
}

test "a watch's first and last days are those on which it begins" {
  days = `, "first_day": "1970-01-01", "last_day": "1970-01-02"`
  expect duty_hours(watch("20:00", "08:00", days))[0] == [(20, 32), (44, 56)]
}

test "a watch that starts at 24:00 belongs to the day that ends then" {
  days = `, "first_day": "1970-01-01", "last_day": "1970-01-02"`
  expect duty_hours(watch("24:00", "04:00", days))[0] == [(24, 28), (48, 52)]
}

test "a watch that's never stood is refused" {
  expect refusal(source_with(each(watch("08:00", "08:00"), watch("24:00", "00:00"))))
    == "watches[0]: can't start and end at the same time"

  days = each(
    `, "first_day": "1971-01-02"`,
    `, "last_day": "1969-01-02"`,
    `, "first_day": "1970-01-03", "last_day": "1970-01-02"`,
  )
  expect refusal(source_with(watch("08:00", "12:00", days)))
    == "watches[0]: has no day within the cruise"
}

test "every entry of a long plan reaches the people that it names, and nobody else" {
  names = [`["Ana"]`, `["BEN"]`, `["ben", "Ana"]`]
  var watches = List<Text>(), jobs = List<Text>(), drills = List<Text>()
  for n in 0..60 {
    who = "\"who\": {names[n % 3]}"
    (start, end) = (DayTime { minute: 600 + 2 * n }, DayTime { minute: 601 + 2 * n })
    watches.push(entry("watch {n}", who, "{start}", "{end}"))
    jobs.push(entry("job {n}", who, "1970-01-02T{start}", "1970-01-03T{end}"))
    drills.push(entry("drill {n}", who, "1970-01-01T{start}", "1970-01-01T{end}"))
  }

  plan = Plan.read(source_with("""
    "drills": [{drills.join(",")}], "work": [{jobs.join(",")}], "watches": [{watches.join(",")}]
    """))
  for at, person in plan.people {
    theirs = List.filled_by(60, n => n).filter(n => n % 3 != 1 - at)
    var expected = List<Duty>()
    for n in theirs {
      expected += [0, 1, 2].map(day => nth_duty("watch", n, day, day))
    }

    for n in theirs { expected.push(nth_duty("job", n, 1, 2)) }
    for n in theirs { expected.push(nth_duty("drill", n, 0, 0)) }
    expect person.duties == expected
  }
}

fn entry(what: Str, who: Str, start: Str, end: Str) -> Text {
  "\{\"what\": \"{what}\", {who}, \"start\": \"{start}\", \"end\": \"{end}\"}"
}

fn nth_duty(kind: Str, n: Int, first_day: Int, last_day: Int) -> Duty {
  span = Span { start: first_day * 1440 + 600 + 2 * n, end: last_day * 1440 + 601 + 2 * n }
  Duty { what: "{kind} {n}", span }
}

test "a damaged plan is read or refused, without a panic" (position: u16, new_byte: u8?) {
  days = `, "first_day": "1970-01-01", "last_day": "1970-01-02"`
  var source = source_with("{work}, {watch("20:00", "08:00", days)}").into_bytes()
  at = Int(position) % source.size
  if new_byte is some(byte) { source[at] = byte } else { source.truncate(at) }
  _ = Plan.read(source) catch e { expect not e.reason.is_empty() }
}
