// The command that drives the library. It imports it by name, so it sees only what a user would.
import cli
import io
import system
import rest/clock { Length, Time }
import rest/plan { Plan, PlanError }
import rest/report { Report }

// Tests a science party's rest over every sliding day and week.
type Command =
  | check(plan: cli.File)                               // show each person's worst windows
  | offer(plan: cli.File, start: Time, length: Length)  // show who can take a new job

Command is cli.Cli

fn run(command: Command) -> Report {
  match command {
    :check(file) => report.check(Plan.read(io.read(file.path())))
    :offer(file, start, length) => {
      cruise_plan = Plan.read(io.read(file.path()))
      report.offers(cruise_plan, cruise_plan.job(start, length))
    }
  }
}

fn complain(exit_code: u8, message: Str) -> u8 {
  io.report(exit_code, "rest: {system.unquoted_line(message)}")
}

fn main() -> u8 {
  command = cli.read<Command>("rest") catch e { return cli.report(e) }
  answer = run(command) catch e {
    return match e {
      PlanError(mistake) => complain(2, mistake.message())
      io.Error(failure) => complain(2, "{failure}")
    }
  }

  io.write_stdout(answer.text) catch e { return complain(3, "the output is incomplete: {e}") }
  if answer.is_good { 0 } else { 1 }
}
