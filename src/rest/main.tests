// These tests run the real main on a simulated machine.
import server/scenarios { CommandResult, run_command, write_file }

const example: Str = embed "../../example/cruise.json"

fn with_plan(source: Str, scene: fn()) {
  scenarios.run(main, autostart: false, () => {
    write_file("plan", source)
    scene()
  })
}

fn refused(message: Str) -> CommandResult {
  CommandResult { exit_code: 2, stderr: "rest: {message}\n" }
}

test "check shows everyone's worst windows" with scenarios {
  with_plan(example, () => {
    stdout = """
      Name   Rule              Worst window from     Rest  Needed  Short by
      Ana    rest in a day     2027-03-03T16:00    15h30m     10h
      Ana    rest in a week    2027-02-28T08:00   111h30m     77h
      Ana    longest rest      2027-03-03T16:30     7h30m      6h
      Ana    rest in 2 pieces  2027-03-03T20:00    11h30m     10h
      Ben    rest in a day     2027-02-28T16:00       16h     10h
      Ben    rest in a week    2027-02-28T16:00      112h     77h
      Ben    longest rest      2027-03-01T00:00        8h      6h
      Ben    rest in 2 pieces  2027-02-28T16:00       16h     10h
      Chidi  rest in a day     2027-03-03T16:00    15h30m     10h
      Chidi  rest in a week    2027-03-01T00:00   111h30m     77h
      Chidi  longest rest      2027-03-04T07:45     7h45m      6h
      Chidi  rest in 2 pieces  2027-03-03T16:00    15h30m     10h
      Dagny  rest in a day     2027-03-02T06:20     8h40m     10h     1h20m
      Dagny  rest in a week    2027-03-02T06:00   112h10m     77h
      Dagny  longest rest      2027-03-02T10:40     4h20m      6h     1h40m
      Dagny  rest in 2 pieces  2027-03-02T06:20     8h40m     10h     1h20m

      Short of rest: Dagny

      """
    expect run_command("check plan") == CommandResult { exit_code: 1, stdout }
  })
}

test "check succeeds when nobody is short" with scenarios {
  with_plan(example.replace("03T06:20", "02T20:00"), () => {
    checked = run_command("check plan")
    expect checked.exit_code == 0 and checked.stdout.ends_with("\nNobody is short of rest.\n")
  })
}

test "a plan that can't be read is refused" with scenarios {
  with_plan("\{\n[", () => {
    expect run_command("check other") == refused(`"other": no such file or folder`)
    expect run_command("check plan")
      == refused("the plan must be JSON, but has a syntax error at line 2, column 1")
  })
}

test "a name can't put control characters on the terminal" with scenarios {
  with_plan(example.replace("Dagny", `Dag\u001b[2Jny`), () => {
    checked = run_command("check plan")
    expect checked.exit_code == 1 and not checked.stdout.bytes.has(27)
  })
}

test "a cruise may touch either end of the calendar" with scenarios {
  (start, end) =
    each(("0001-01-01T00:00", "0001-01-03T00:00"), ("9999-12-29T00:00", "9999-12-31T23:59"))
  source = """
    \{"cruise": \{"start": "{start}", "end": "{end}"}, "people": ["Ana"],
    "rules": \{"daily_rest": "24h", "weekly_rest": "168h", "longest_rest": "24h", "max_pieces": 1,
      "shortest_rest": "24h"},
    "watches": [\{"who": ["Ana"], "start": "23:00", "end": "01:00"}]}
    """
  with_plan(source, () => {
    expect run_command("check plan").stdout.ends_with("rest: Ana\n")
  })
}

test "offer shows who can take a job, and when the others could" with scenarios {
  with_plan(example, () => {
    stdout = """
      Name   Can start         Why not as asked
      Ana    as asked
      Ben    2027-03-03T16:00  watch from 2027-03-03T08:00 to 2027-03-03T16:00
      Chidi  2027-03-03T11:59  longest rest would be 1h30m short from 2027-03-03T04:30
      Dagny  2027-03-03T16:20  rest in 2 pieces would be 5h50m short from 2027-03-02T13:30

      Can take it: Ana

      """
    expect run_command("offer plan 2027-03-03T09:00 3h") == CommandResult { stdout }
  })
}

test "offer exits with 1 if nobody can take the job" with scenarios {
  with_plan(example, () => {
    stdout = """
      Name   Can start        Why not as asked
      Ana    not this cruise  watch from 2027-03-04T00:00 to 2027-03-04T08:00
      Ben    not this cruise  watch from 2027-03-03T08:00 to 2027-03-03T16:00
      Chidi  not this cruise  watch from 2027-03-03T16:00 to 2027-03-04T00:00
      Dagny  not this cruise  longest rest would be 1h30m short from 2027-03-03T10:30

      Nobody can take it as asked.

      """
    expect run_command("offer plan 2027-03-03T15:00 15h") == CommandResult { exit_code: 1, stdout }
  })
}

test "a refusal calls a duty by its name in the plan" with scenarios {
  with_plan(example, () => {
    expect run_command("offer plan 2027-03-02T23:00 1h").stdout
      .contains("  mooring from 2027-03-02T15:00 to 2027-03-03T06:20\n")

    // Ben is on watch during the drill, and a watch is named first.
    refusals = run_command("offer plan 2027-03-04T15:45 5m").stdout
    expect refusals.count("  fire drill from 2027-03-04T15:30 to 2027-03-04T16:00\n") == 3
    expect refusals.count("  watch from 2027-03-04T08:00 to 2027-03-04T16:00\n") == 1
  })
}

test "a mistake in the command exits with 2" with scenarios {
  with_plan(example, () => {
    expect run_command("offer plan 09:00 3h")
      == refused("START must be a time such as 2027-03-01T14:30 (see --help)")
    expect run_command("") == refused("a command is needed (see --help)")
  })
}

test "a job has to fit in the cruise" with scenarios {
  with_plan(example, () => {
    expect run_command("offer plan 2027-03-10T23:00 1h").exit_code == 0
    for job in ["2027-03-10T23:00 61m", "2027-02-28T23:59 1h", "2027-03-03T09:00 99999999h"] {
      expect run_command("offer plan {job}") == refused("the job: must be within the cruise")
    }

    expect run_command("offer plan 2027-03-03T09:00 0m")
      == refused("the job: must end after it starts")
  })
}
