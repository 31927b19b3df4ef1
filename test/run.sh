#!/bin/sh
# Runs the built program on a large cruise: 60 people for 90 days, on twelve-hour watches.
set -eu

scratch=$(mktemp -d)
trap 'rm -rf "$scratch"' EXIT
cd "$scratch"

people=$(seq -s, -f '"P%g"' 1 60)
cat > plan.json <<END
{"cruise": {"start": "2027-01-01T00:00", "end": "2027-04-01T00:00"},
 "rules": {"daily_rest": "10h", "weekly_rest": "77h", "longest_rest": "6h", "max_pieces": 2,
   "shortest_rest": "1h"},
 "people": [$people, "Spare"],
 "watches": [{"who": [$people], "start": "00:00", "end": "12:00"}],
 "work": [{"who": ["P7"], "start": "2027-03-20T12:00", "end": "2027-03-20T14:01"}]}
END

expect_exit() {
  expected=$1
  shift
  code=0
  "$PROGRAM" "$@" > out 2> err || code=$?
  [ "$code" = "$expected" ] || { echo "$*: exited with $code, not $expected: $(cat err)"; exit 1; }
}

expect_lines() {
  count=$(grep -cE -- "$2" out || true)
  [ "$count" = "$1" ] || { echo "expected $1 lines like '$2', but got: $(cat out)"; exit 1; }
}

expect_exit 1 check plan.json
expect_lines 1 '^P7 +rest in a day .* 9h59m +10h +1m$'
expect_lines 1 '^Short of rest: P7$'

# No watchkeeper has three hours to spare, so the search tries every minute of the cruise.
expect_exit 0 offer plan.json 2027-01-02T14:00 3h
expect_lines 60 'not this cruise'
expect_lines 1 '^Can take it: Spare$'

expect_exit 2 check missing.json

# A report that was lost mustn't pass for good news or bad. Not every system has /dev/full.
if [ -c /dev/full ]; then
  code=0
  "$PROGRAM" check plan.json > /dev/full 2> err || code=$?
  [ "$code" = 3 ] || { echo "lost output: exited with $code, not 3: $(cat err)"; exit 1; }
fi
