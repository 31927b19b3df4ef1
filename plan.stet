// Reads the chief scientist's plan, and gives each person a timeline.

pub module

import json { Json }
import time
import unicode
import ./clock { DayTime, Length, Time, midnight }
import ./rules { Pieces, Rules }
import ./span { Span, minutes_per_day, minutes_per_week }
import ./timeline { Timeline }

pub data Plan { cruise: Span, rules: Rules, people: List<Person> }

pub type Person {
  pub readonly name: Text,
  pub readonly duties: List<Duty>,
  pub readonly timeline: Timeline,
}
  claim @timeline.duties == @duties.map(duty => duty.span)

pub data Duty { what: Text, span: Span }

// `place` says what's wrong, as in work[2].who. It's empty if that's the whole plan.
pub data PlanError { place: Text, reason: Text }

pub fn PlanError.message(self) -> Text {
  if @place.is_empty() { "the plan {@reason}" } else { "{@place}: {@reason}" }
}

data PlanFile {
  cruise: CruiseEntry,
  rules: RulesEntry,
  people: Names,
  watches: List<WatchEntry> = [],
  work: List<WorkEntry> = [],
  drills: List<DrillEntry> = [],
}

PlanFile is Json

data CruiseEntry { start: Time, end: Time }

data RulesEntry {
  daily_rest: PartOfDay,
  weekly_rest: PartOfWeek,
  longest_rest: PartOfDay,
  max_pieces: Pieces,
  shortest_rest: PartOfDay,
}

// A watch begins each day from `first_day` to `last_day`, and may run past midnight.
data WatchEntry {
  what: Text = "watch",
  who: Names,
  start: DayTime,
  end: DayTime,
  first_day: time.Date?,
  last_day: time.Date?,
}

data WorkEntry { what: Text = "extra work", who: Names, start: Time, end: Time }
data DrillEntry { what: Text = "drill", who: Names?, start: Time, end: Time }

type PartOfDay = Length where it.minutes <= minutes_per_day, "can't be more than 24h"
type PartOfWeek = Length where it.minutes <= minutes_per_week, "can't be more than 168h"
type Names = List<Name> where not it.is_empty(), "must name someone"
type Name = Text where not unicode.trim(it).is_empty(), "can't be blank"

// A misspelled field or name is refused, since ignoring it would hide someone's work.
pub fn Plan.read(source: [u8]) -> Plan fails PlanError {
  claim succeeds == (json.decode_strict<PlanFile>(source) returns file and is_valid(file))
  claim if succeeds {
    json.decode_strict<PlanFile>(source) returns file and follows(result, file)
  }

  file = json.decode_strict<PlanFile>(source) catch e {
    fail PlanError { place: e.path, reason: "{e.reason}" }
  }

  plan_of(file)
}

// Names are distinct and known, each watch is stood, and work and drills lie within the cruise.
spec fn is_valid(file: PlanFile) -> Bool {
  file.cruise.start.minute < file.cruise.end.minute
    and are_distinct(file.people)
    and (every watch in file.watches { file.allows_watch(watch) })
    and (every work in file.work { file.allows(work.who, work.start, work.end) })
    and (every drill in file.drills {
      file.allows(drill.who else file.people, drill.start, drill.end)
    })
}

spec fn PlanFile.allows_watch(self, watch: WatchEntry) -> Bool {
  are_among(watch.who, @people) and any minute: Int {
    @cruise.start.minute <= minute < @cruise.end.minute and watch.is_stood_at(minute)
  }
}

spec fn PlanFile.allows(self, who: [Name], start: Time, end: Time) -> Bool {
  are_among(who, @people)
    and @cruise.start.minute <= start.minute < end.minute <= @cruise.end.minute
}

spec fn are_distinct(names: [Name]) -> Bool {
  every at, name in names { not is_among(name, names[..at]) }
}

spec fn are_among(who: [Name], names: [Name]) -> Bool {
  every name in who { is_among(name, names) }
}

// The plan has the file's cruise, rules and people, and each person has just the file's duties.
spec fn follows(plan: Plan, file: PlanFile) -> Bool {
  plan.cruise.start == file.cruise.start.minute
    and plan.cruise.end == file.cruise.end.minute
    and plan.rules.daily_rest == file.rules.daily_rest.minutes
    and plan.rules.weekly_rest == file.rules.weekly_rest.minutes
    and plan.rules.longest_rest == file.rules.longest_rest.minutes
    and plan.rules.max_pieces == file.rules.max_pieces
    and plan.people.size == file.people.size
    and every at, person in plan.people {
      person.name == file.people[at]
        and person.timeline.shortest_rest == file.rules.shortest_rest.minutes
        and every what: Text, minute: Int {
          covers(person.duties, what, minute)
            == (is_on_watch(file.watches, plan.cruise, person.name, what, minute)
              or is_at_work(file.work, person.name, what, minute)
              or is_at_drill(file.drills, person.name, what, minute))
        }
    }
}

spec fn is_on_watch(
  watches: [WatchEntry],
  cruise: Span,
  name: Str,
  what: Str,
  minute: Int,
) -> Bool {
  any watch in watches {
    is_among(name, watch.who)
      and watch.what == what
      and cruise.has(minute)
      and watch.is_stood_at(minute)
  }
}

spec fn is_at_work(jobs: [WorkEntry], name: Str, what: Str, minute: Int) -> Bool {
  any work in jobs {
    is_among(name, work.who) and work.what == what and work.start.minute <= minute < work.end.minute
  }
}

spec fn is_at_drill(drills: [DrillEntry], name: Str, what: Str, minute: Int) -> Bool {
  any drill in drills {
    (if drill.who is some(who) { is_among(name, who) })
      and drill.what == what
      and drill.start.minute <= minute < drill.end.minute
  }
}

spec fn is_among(name: Str, names: [Name]) -> Bool {
  any other in names { unicode.name_key(other) == unicode.name_key(name) }
}

fn plan_of(file: PlanFile) -> Plan {
  claim succeeds == is_valid(file)
  claim if succeeds { follows(result, file) }

  cruise = span_of(file.cruise.start, file.cruise.end, "cruise")
  var party = Party(file.people, file.rules.shortest_rest)
  for at, watch in file.watches {
    invariant every done in file.watches[..at] { file.allows_watch(done) }
    invariant party.lists(file.people, file.rules.shortest_rest.minutes)
    invariant every _, person in party.by_key {
      every what: Text, minute: Int {
        covers(person.duties, what, minute)
          == is_on_watch(file.watches[..at], cruise, person.name, what, minute)
      }
    }

    place = "watches[{at}]"
    party.assign(watch.who, watch.duties(cruise, place), place)
  }

  for at, work in file.work {
    invariant every done in file.work[..at] { file.allows(done.who, done.start, done.end) }
    invariant party.lists(file.people, file.rules.shortest_rest.minutes)
    invariant every _, person in party.by_key {
      every what: Text, minute: Int {
        covers(person.duties, what, minute)
          == (is_on_watch(file.watches, cruise, person.name, what, minute)
            or is_at_work(file.work[..at], person.name, what, minute))
      }
    }

    place = "work[{at}]"
    span = span_within(cruise, work.start, work.end, place)
    party.assign(work.who, [Duty { what: work.what, span }], place)
  }

  for at, drill in file.drills {
    invariant every done in file.drills[..at] {
      file.allows(done.who else file.people, done.start, done.end)
    }

    invariant party.lists(file.people, file.rules.shortest_rest.minutes)
    invariant every _, person in party.by_key {
      every what: Text, minute: Int {
        covers(person.duties, what, minute)
          == (is_on_watch(file.watches, cruise, person.name, what, minute)
            or is_at_work(file.work, person.name, what, minute)
            or is_at_drill(file.drills[..at], person.name, what, minute))
      }
    }

    place = "drills[{at}]"
    span = span_within(cruise, drill.start, drill.end, place)
    party.assign(drill.who else file.people, [Duty { what: drill.what, span }], place)
  }

  Plan { cruise, rules: file.rules.in_minutes(), people: party.by_key.values() }
}

// Returns the span of a new job, which has to fit in the cruise.
pub fn Plan.job(self, start: Time, length: Length) -> Span fails PlanError {
  claim succeeds == (@cruise.start <= start.minute < start.minute + length.minutes <= @cruise.end)
  claim if succeeds {
    result.start == start.minute and result.length() == length.minutes
  }

  if length.minutes == 0 {
    fail PlanError { place: "the job", reason: "must end after it starts" }
  }

  if start.minute < @cruise.start or length.minutes > @cruise.end - start.minute {
    fail PlanError { place: "the job", reason: "must be within the cruise" }
  }

  Span { start: start.minute, end: start.minute + length.minutes }
}

fn RulesEntry.in_minutes(self) -> Rules {
  Rules {
    daily_rest: @daily_rest.minutes,
    weekly_rest: @weekly_rest.minutes,
    longest_rest: @longest_rest.minutes,
    max_pieces: @max_pieces,
  }
}

// Says whether someone on this watch is on duty at `minute`, going by the clock and the calendar.
spec fn WatchEntry.is_stood_at(self, minute: Int) -> Bool {
  today = minute.floor_div(24 * 60)
  clock = minute.floor_mod(24 * 60)
  if @start.minute <= @end.minute {
    @begins_on(today) and @start.minute <= clock < @end.minute
  } else {
    (@begins_on(today) and @start.minute <= clock)
      or (@begins_on(today - 1) and clock < @end.minute)
  }
}

spec fn WatchEntry.begins_on(self, day: Int) -> Bool {
  (if @first_day is some(first) { first.day_number() <= day })
    and (if @last_day is some(last) { day <= last.day_number() })
}

spec fn covers(duties: [Duty], what: Str, minute: Int) -> Bool {
  any duty in duties { duty.what == what and duty.span.has(minute) }
}

// Returns each turn of the watch, cut off at the ends of the cruise.
fn WatchEntry.duties(self, cruise: Span, place: Str) -> List<Duty> {
  claim succeeds == any minute: Int { cruise.has(minute) and @is_stood_at(minute) }
  claim if succeeds {
    every duty in result { duty.what == @what }
  }

  claim if succeeds {
    every minute: Int {
      covers(result, @what, minute) == (cruise.has(minute) and @is_stood_at(minute))
    }
  }

  length = if @start.minute < @end.minute {
    @end.minute - @start.minute
  } else {
    (@end.minute - @start.minute).floor_mod(minutes_per_day)
  }

  if length == 0 {
    fail PlanError { place, reason: "can't start and end at the same time" }
  }

  // A watch that begins the evening before the cruise can reach into it.
  var first = cruise.start.floor_div(minutes_per_day) - 1
  var last = cruise.end.floor_div(minutes_per_day)
  if @first_day is some(date) { first = max(first, date.day_number()) }
  if @last_day is some(date) { last = min(last, date.day_number()) }

  var duties = List<Duty>()
  for day in first..=last {
    invariant every minute: Int {
      began = (minute - @start.minute).floor_div(minutes_per_day)
      covers(duties, @what, minute) == (cruise.has(minute) and @is_stood_at(minute) and began < day)
    }

    start = day * minutes_per_day + @start.minute
    turn = Span { start, end: start + length }
    if turn.intersection(cruise) is some(span) { duties.push(Duty { what: @what, span }) }
  }

  if duties.is_empty() {
    fail PlanError { place, reason: "has no day within the cruise" }
  }

  duties
}

fn span_of(start: Time, end: Time, place: Str) -> Span {
  if end.minute <= start.minute { fail PlanError { place, reason: "must end after it starts" } }
  Span { start: start.minute, end: end.minute }
}

// A date outside the cruise is probably mistyped, and would leave the real day looking free.
fn span_within(cruise: Span, start: Time, end: Time, place: Str) -> Span {
  span = span_of(start, end, place)
  if not cruise.contains(span) {
    fail PlanError { place, reason: "must be within the cruise" }
  }

  span
}

// The people in the plan's order, found by their names in any case.
type Party { by_key: Map<Text, Person> }
  claim every key, person in @by_key { key == unicode.name_key(person.name) }

spec fn Party.lists(self, names: [Name], shortest_rest: Int) -> Bool {
  @by_key.size == names.size and every at, person in @by_key.values() {
    person.name == names[at] and person.timeline.shortest_rest == shortest_rest
  }
}

fn Party.new(names: [Name], shortest_rest: PartOfDay) -> Party {
  claim succeeds == are_distinct(names)
  claim if succeeds { result.lists(names, shortest_rest.minutes) }
  claim if succeeds {
    every _, person in result.by_key { person.duties == [] }
  }

  var by_key = Map<Text, Person>()
  for name in names {
    key = unicode.name_key(name)
    if by_key.has(key) {
      fail PlanError { place: "people", reason: "lists {name} twice" }
    }

    by_key[key] = Person { name, duties: [], timeline: Timeline(shortest_rest.minutes) }
  }

  Party { by_key }
}

fn Party.assign(edit self, who: [Name], duties: [Duty], place: Str) {
  claim succeeds == every name in who { (old @by_key).has(unicode.name_key(name)) }
  claim @by_key.keys() == (old @by_key).keys()
  claim if succeeds {
    every key, person in @by_key { is_assigned(person, (old @by_key)[key], who, duties) }
  }

  for at, name in who {
    invariant @by_key.keys() == (old @by_key).keys()
    invariant every key, each in @by_key {
      is_assigned(each, (old @by_key)[key], who[..at], duties)
    }

    edit person = @by_key.get(unicode.name_key(name))
      else fail PlanError { place, reason: "{name} isn't one of the people" }
    person.add(duties)
  }
}

// The person has gained the duties if `who` names them, and is otherwise as they were.
spec fn is_assigned(person: Person, before: Person, who: [Name], duties: [Duty]) -> Bool {
  person.name == before.name
    and person.timeline.shortest_rest == before.timeline.shortest_rest
    and every what: Text, minute: Int {
      is_new = is_among(before.name, who) and covers(duties, what, minute)
      covers(person.duties, what, minute) == (is_new or covers(before.duties, what, minute))
    }
}

fn Person.add(edit self, duties: [Duty]) {
  claim @name == old @name and @timeline.shortest_rest == old @timeline.shortest_rest
  claim @duties == old @duties + duties

  for duty in duties {
    @duties.push(duty)
    @timeline = @timeline.with_duty(duty.span)
  }
}
