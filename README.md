# Rest Between Ocean Stations

A library, and a small command, that test a science party's rest over every sliding day and week,
and show who can take an unplanned sampling job. To build the command:

    stet build src/rest/main.stet -o tmp/rest

## Checking a cruise

    $ tmp/rest check example/cruise.json
    Name   Rule              Worst window from     Rest  Needed  Short by
    ...
    Dagny  rest in a day     2027-03-02T06:20     8h40m     10h     1h20m
    Dagny  rest in a week    2027-03-02T06:00   112h10m     77h
    Dagny  longest rest      2027-03-02T10:40     4h20m      6h     1h40m
    Dagny  rest in 2 pieces  2027-03-02T06:20     8h40m     10h     1h20m

    Short of rest: Dagny

Dagny works 9h on one calendar day and 6h20m on the next, so each looks fine alone.

A window holds only the part of a rest that's inside it. That makes "longest rest" and "pieces"
stricter than some ships expect, as the first question in [NOTES.md](NOTES.md) explains.

## Finding someone for a job

    $ tmp/rest offer example/cruise.json 2027-03-03T09:00 3h
    Name   Can start         Why not as asked
    Ana    as asked
    Ben    2027-03-03T16:00  watch from 2027-03-03T08:00 to 2027-03-03T16:00
    Chidi  2027-03-03T11:59  longest rest would be 1h30m short from 2027-03-03T04:30
    Dagny  2027-03-03T16:20  rest in 2 pieces would be 5h50m short from 2027-03-02T13:30

    Can take it: Ana

Someone can take a job if they have no duty during it, and no window ends up short that the job
overlaps or takes rest from. Once you've chosen someone, add the job to the plan's `work`.

The exit code is 0 if nobody is short (`check`) or someone can take the job (`offer`), and 1 if not.
It's 2 for a mistake in the plan or the command, and 3 if the output couldn't be written.

## The plan

A plan is a JSON file like [example/cruise.json](example/cruise.json). Times are on one clock with no
time zone, so use UTC if the ship's clocks change. Lengths are written as `10h`, `45m` or `1h30m`.

| Field | What it holds |
|-|-|
| `cruise` | Its `start` and `end`. Time outside it counts as free. |
| `rules.daily_rest`, `rules.weekly_rest` | The least rest in any 24 hours, and in any 168. |
| `rules.longest_rest` | Any 24 hours must hold an unbroken rest this long. |
| `rules.max_pieces` | The longest this many rests in any 24 hours must add up to `daily_rest`. |
| `rules.shortest_rest` | Free time that's shorter than this is a nap, and never counts. |
| `people` | Everyone's name. |
| `watches` | `who`, and a daily `start` and `end`, which may cross midnight. `first_day` and `last_day` can limit the days on which it begins. |
| `work` | `who`, `start` and `end`. |
| `drills` | `start` and `end`. A drill is for everyone, unless it has a `who`. |

The last three are optional, and each entry can have a `what` that names it in reports.

## The library

Add this folder to your own project with `stet add DIR ship/rest`. The library does no input or
output. Start from `Plan.read`, or build a timeline yourself, in minutes. `offer.obstacle` says why
someone can't take a job, and `report` puts the answers into words.

```stet
import ship/rest { Rules, Span, Timeline }
import ship/rest/audit
import ship/rest/offer

test "sixteen hours of work is two too many" {
  ship = Rules { daily_rest: 600, weekly_rest: 4620, longest_rest: 240, max_pieces: 2 }
  cruise = Span { start: 0, end: 10 * 1440 }
  ana = Timeline(shortest_rest: 60).with_duty(Span { start: 960, end: 1920 })
  expect audit.worst_window(ana, ship, :daily_total, cruise).shortfall() == 120

  job = Span { start: 2000, end: 2060 }
  expect offer.earliest_slot(ana, ship, job, cruise.end) == Span { start: 2520, end: 2580 }
}
```

Sixty people on a 60-day cruise take about a second. An offer's time grows with the square of the
cruise's length, and for a year it can be half a second for each person who's never free.
`earliest_slot` may try every minute up to its deadline, so give it a real one.

## What's proved

For any plan, once its JSON has been turned into names, times and lengths:

- Every watch, piece of extra work and drill reaches the people that it's for, and nobody else. A
  watch covers exactly its hours, on each of its days, within the cruise.
- The cruise, the rules and the people are the ones in the plan, and each rule uses the ship's own
  numbers over 24 hours or 168.
- It's accepted exactly when the cruise ends after it starts, nobody is listed twice in `people`,
  every name is known, each watch is stood during the cruise, and all work and drills have some
  length and lie within it. A job is accepted exactly when it does too.

For any duties, in any order:

- No duty and no nap counts as rest, all other time does, and no minute counts twice.
- The window reported under each rule is the person's worst, among all that overlap the cruise,
  whatever whole minute they start at. Its rest and its shortfall are exact to the minute.
- A job that's offered overlaps none of the person's duties, and causes or deepens no shortfall in
  any window, before it or after it.
- Nobody who can take a job is refused. The later time is the first minute at which they can, and
  if there's none, no minute before the deadline would do.
- A refusal gives one of the person's duties that clashes, if there is one. Otherwise it gives the
  largest shortfall in any window that the job overlaps or takes rest from, with its rule and the
  earliest such window under that rule.

For the reports, up to the point where rows and names are put into words:

- `check` has a row for each person's worst window under each rule, and names exactly the people
  who have a window that breaks a rule.
- `offer` has a row for each person's answer, and names exactly the people who can take the job. The
  deadline for a later time is the end of the cruise.

The proofs are about calls that return. They don't rule out a panic, or say how long a call takes.

## What's only tested

- Reading the JSON, with its times and lengths, its defaults and its limits on single fields, and
  the wording of a mistake. The proofs take it as given which spellings are the same name.
- Which reason a refusal gives when several duties clash, or two rules are equally short. The whole
  reason is compared with a slow model that looks at one minute at a time, as worst windows are.
- That each turn of a watch, piece of work or drill stays one duty, so that a refusal shows its
  real start and end. The proofs only say which minutes are covered.
- Putting rows and names into words: the cells, what a clashing duty is called, the layout of the
  tables and their last lines.
- The command itself: its arguments, its printing and its exit codes.
- That another project can add the library and call it.
- That a damaged plan causes no panic.

## What's checked at run time

An overflow, a bad index or a value outside its type's range stops the program with a panic, and
never gives a wrong answer. A caller of the library can cause one with a `Span` that doesn't end
after it starts, or with times near the limits of `Minute`, two million years away.
