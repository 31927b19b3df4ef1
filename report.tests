// A day's cruise for five, with this extra work. Only the daily rest is asked for.
fn plan_with(work: [(Str, Str, Str)], max_pieces: Int = 9) -> Plan {
  entries = work.map(((name, start, end)) => {
    "\{\"who\": [\"{name}\"], \"start\": \"2027-03-01T{start}\", \"end\": \"2027-03-01T{end}\"}"
  })

  Plan.read("""
    \{"cruise": \{"start": "2027-03-01T00:00", "end": "2027-03-02T00:00"},
    "rules": \{"daily_rest": "10h", "weekly_rest": "0h", "longest_rest": "0h",
      "max_pieces": {max_pieces}, "shortest_rest": "1h"},
    "people": ["Eli", "Ana", "Dagny", "Ben", "Chidi"], "work": [{entries.join(",")}]}
    """)
}

// The report's lines, with a bar in place of the padding between columns.
fn rows_of(report: Report) -> List<Text> {
  report.text.lines().map(line => {
    line.split_text("  ").map(cell => cell.trim()).filter(cell => not cell.is_empty()).join(" | ")
  })
}

test "check names everyone who's short, even by a minute, in the plan's order" {
  plan =
    plan_with([("Chidi", "00:00", "14:01"), ("Ana", "00:00", "14:00"), ("Eli", "02:00", "24:00")])
  rows = rows_of(check(plan))
  expect rows.filter(row => row.contains("rest in a day")) == [
    "Eli | rest in a day | 2027-03-01T00:00 | 2h | 10h | 8h",
    "Ana | rest in a day | 2027-02-28T14:00 | 10h | 10h",
    "Dagny | rest in a day | 2027-02-28T00:01 | 24h | 10h",
    "Ben | rest in a day | 2027-02-28T00:01 | 24h | 10h",
    "Chidi | rest in a day | 2027-02-28T14:01 | 9h59m | 10h | 1m",
  ]
  expect rows.last() == "Short of rest: Eli, Chidi"
}

test "check counts and names the ship's own number of pieces" {
  (max_pieces, expected) = each(
    (1, "Eli | rest in 1 piece | 2027-02-28T20:00 | 4h | 10h | 6h"),
    (2, "Eli | rest in 2 pieces | 2027-02-28T20:00 | 8h | 10h | 2h"),
    (3, "Eli | rest in 3 pieces | 2027-02-28T23:00 | 9h | 10h | 1h"),
    (4, "Eli | rest in 4 pieces | 2027-02-28T22:00 | 10h | 10h"),
  )
  work = [("Eli", "00:00", "04:00"), ("Eli", "08:00", "12:00"), ("Eli", "16:00", "22:00")]
  expect rows_of(check(plan_with(work, max_pieces)))[4] == expected
}

fn offer_rows(plan: Plan, start: Str, minutes: Size) -> List<Text> {
  time = Time.read("2027-03-01T{start}") else panic("the test gives a time of day")
  rows_of(offers(plan, plan.job(time, Length { minutes })))
}

test "a later time may end as the cruise does, but not a minute after" {
  plan = plan_with([("Ana", "20:00", "23:00"), ("Ben", "20:00", "23:01")])
  expect offer_rows(plan, "20:00", 60) == [
    "Name | Can start | Why not as asked",
    "Eli | as asked",
    "Ana | 2027-03-01T23:00 | extra work from 2027-03-01T20:00 to 2027-03-01T23:00",
    "Dagny | as asked",
    "Ben | not this cruise | extra work from 2027-03-01T20:00 to 2027-03-01T23:01",
    "Chidi | as asked",
    "",
    "Can take it: Eli, Dagny, Chidi",
  ]
}

test "a later time can be the very next minute" {
  plan = plan_with([("Eli", "08:00", "10:01")])
  expect offer_rows(plan, "10:00", 60)[1].starts_with("Eli | 2027-03-01T10:01 | ")
}
