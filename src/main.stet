// chamber run [--scenario NAME] [--seed N] [--ticks N] [--quiet]
// chamber sweep [--scenario NAME] [--seeds N] [--ticks N]
// chamber play FILE [--quiet]
// chamber record [--scenario NAME] [--seed N] [--ticks N]
import cli
import io
import ./faults { Scenario }
import ./recorder
import ./referee { Referee }
import ./report
import ./script
import ./simulation { Observation, Plan, RuleBroken, Ticks, Totals }

// Simulates two canal lock controllers that pass gate authority over an unreliable network.
type Command =
  | run(Run)        // print what happens in one run
  | sweep(Sweep)    // try many seeds, and print the totals
  | play(Play)      // run a script of faults
  | record(Record)  // print one run's faults as a script

data Run {
  scenario: Scenario = :storm,  // which faults happen
  seed: Int = 1,                // the same seed gives the same run
  ticks: Ticks = 100,           // how long the faults last
  quiet: Bool,                  // print only the summary
}

data Sweep {
  scenario: Scenario = :storm,  // which faults happen
  seeds: Seeds = 1000,          // try each seed from 1 to N
  ticks: Ticks = 100,           // how long the faults last in each run
}

data Play {
  file: cli.FileOrDash,  // the script, or - for standard input
  quiet: Bool,           // print only the summary and the unmet lines
}

data Record {
  scenario: Scenario = :storm,  // which faults happen
  seed: Int = 1,                // the same seed gives the same run
  ticks: Ticks = 100,           // how long the faults last
}

type Seeds = Int where it >= 1, "has to be at least 1"

Command is cli.Cli
Run is cli.Cli { scenario as "--scenario", quiet as "-q --quiet" }
Sweep is cli.Cli { scenario as "--scenario" }
Play is cli.Cli { file as "FILE", quiet as "-q --quiet" }
Record is cli.Cli { scenario as "--scenario" }

fn run(options: Run) {
  plan = Plan { scenario: options.scenario, seed: options.seed, faulty_ticks: options.ticks }
  var totals = Totals {}
  simulation.run(plan, edit totals, seen => if not options.quiet {
    print_event(options.ticks, seen)
  })

  print_summary(totals, options.quiet)
}

fn play(options: Play) -> u8 {
  staged = script.parse(io.reader_or_stdin(options.file.path()).read_all()) catch e {
    return match e {
      io.Error(reason) => io.report(2, "chamber: {reason}")
      script.Malformed(:empty) => io.report(2, "chamber: the script is empty")
      script.Malformed(:bad_line(number, problem)) => {
        io.report(2, "chamber: line {number}: {problem.message}")
      }
    }
  }

  ticks = staged.ticks
  var totals = Totals {}
  unmet =
    simulation.play(staged, edit totals, seen => if not options.quiet { print_event(ticks, seen) })
  print_summary(totals, options.quiet)
  for number in unmet { Console.print("line {number} is unmet") }
  if unmet.is_empty() { 0 } else { 3 }
}

fn record(options: Record) {
  plan = Plan { scenario: options.scenario, seed: options.seed, faulty_ticks: options.ticks }
  Console.print("ticks {options.ticks}")
  recorder.record(plan, cue => Console.print(cue.line()))
}

fn print_event(faulty_ticks: Int, seen: Observation) {
  if report.trace_line(faulty_ticks, seen) is some(line) { Console.print(line) }
}

fn print_summary(totals: Totals, is_quiet: Bool) {
  if not is_quiet { Console.print("") }
  Console.print(report.summary(totals))
}

fn sweep(options: Sweep) {
  // It runs seeds 1 to N in order, each with the scenario and the ticks that were asked for.
  claim before simulation.run(plan, _, _) {
    plan.seed == simulation.run.calls.size + 1
      and plan.scenario == options.scenario
      and plan.faulty_ticks == options.ticks
  }

  claim if succeeds { simulation.run.calls.size == options.seeds }

  var totals = Totals {}
  for seed in 1..=options.seeds {
    plan = Plan { scenario: options.scenario, seed, faulty_ticks: options.ticks }
    simulation.run(plan, edit totals, _ => {})
  }

  Console.print("runs        {options.seeds}")
  Console.print(report.summary(totals))
}

// Does the work, and reports a rule that it finds broken. No real run breaks one, so the work is a
// parameter that a test can replace.
fn exit_code_of(work: fn() -> u8 fails RuleBroken) -> u8 {
  work() catch broken {
    what: LogLine = "tick {broken.tick}: {broken.breach.message}"
    match broken.seed {
      some(seed) => io.report(1, "chamber: seed {seed}, {what}")
      none => io.report(1, "chamber: {what}")
    }
  }
}

fn main() -> u8 {
  // A breach that the referee finds always ends the program with 1, and with no summary.
  claim if Referee.check failed _ { result == 1 and report.summary never called }

  command = cli.read<Command>("chamber") catch e { return cli.report(e) }
  exit_code_of(() => {
    match command {
      :run(options) => run(options)
      :sweep(options) => sweep(options)
      :play(options) => return play(options)
      :record(options) => record(options)
    }

    0
  })
}
