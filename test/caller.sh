#!/bin/sh
# Adds the library to a separate project, as its users do, and calls it from there.
set -eu

library=$PWD
scratch=$(mktemp -d)
trap 'rm -rf "$scratch"' EXIT

stet new "$scratch/caller" tool empty > /dev/null
cd "$scratch/caller"
stet add "$library" ship/rest
cp "$library/example/cruise.json" src/

cat > src/main.stet <<'END'
import ship/rest { Plan }
import ship/rest/audit
import ship/rest/clock { Length, Time }
import ship/rest/offer

const example: Str = embed "cruise.json"

fn main() {
  plan = Plan.read(example)
  start = Time.read("2027-03-03T09:00") else panic("this is a time")
  job = plan.job(start, Length { minutes: 180 })
  for person in plan.people {
    worst = audit.worst_window(person.timeline, plan.rules, :daily_total, plan.cruise)
    slot = offer.earliest_slot(person.timeline, plan.rules, job, plan.cruise.end)
      else panic("everyone has a later time")
    Console.print("{person.name} {worst.shortfall()} {Time { minute: slot.start }}")
  }
}
END

stet build src/main.stet --dev -o tmp/caller
tmp/caller > out
diff - out <<END
Ana 0 2027-03-03T09:00
Ben 0 2027-03-03T16:00
Chidi 0 2027-03-03T11:59
Dagny 80 2027-03-03T16:20
END
