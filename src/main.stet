// The command: it gets a scenario, simulates it and prints the report.
import cli
import io
import system
import ./network { Percent }
import ./parse { parse }
import ./report
import ./simulation
import ./trace
import ./workload { Count, Workload }

// Simulates transactions that anyone can finish, and lists each outcome and who completed it.
type Command =
  | run(Run)           // simulate a scenario from a file, or from standard input
  | random(RandomRun)  // simulate a scenario that's made up from a seed

data Run {
  file: cli.File?,
  trace: Bool,  // list every message before the report
}

data RandomRun {
  seed: Int = 1,          // the same seed gives the same run
  clients: Count = 8,     // how many clients there are, besides the sweeper
  documents: Count = 3,   // how many documents they share
  crashes: Percent = 30,  // the percentage of clients that are set to crash
  queries: Percent = 0,   // the percentage of clients that also find, remove or retag
  trace: Bool,            // list every message before the report
  print_scenario: Bool,   // print the scenario, and don't simulate it
}

Command is cli.Cli
RandomRun is cli.Cli
Run is cli.Cli { file as "FILE" }

table Trouble  | exit_code: u8 {
  bad_scenario | 1
  unreadable   | 2
  output_lost  | 3
}

data Failure { trouble: Trouble, message: Text }

fn read_scenario(file: cli.File?) -> Text {
  bytes = io.reader_or_stdin(file?.path()).read_all() catch e {
    fail Failure { trouble: :unreadable, message: "{e}" }
  }

  bytes.into_text()
    else fail Failure { trouble: :bad_scenario, message: "the scenario isn't UTF-8" }
}

fn simulate_text(text: Str, is_traced: Bool) {
  scenario = parse(text) catch bad {
    fail Failure { trouble: :bad_scenario, message: "line {bad.number}: {bad.problem.message}" }
  }

  run = simulation.run(scenario, is_traced) catch _ {
    fail Failure {
      trouble: :bad_scenario,
      message: "the simulated clock ran out after 36,000 years",
    }
  }

  if is_traced { print("{trace.describe(run)}\n") }
  print(report.describe(run))
}

fn print(text: Str) {
  io.with_stdout(add => add(text)) catch e {
    fail Failure { trouble: :output_lost, message: "the output is incomplete: {e.text()}" }
  }
}

fn perform(command: Command) {
  match command {
    :run(options) => simulate_text(read_scenario(options.file), options.trace)
    :random(options) => {
      RandomRun { seed, clients, documents, crashes, queries, .. } = options
      text = workload.scenario_text(Workload { seed, clients, documents, crashes, queries })
      if options.print_scenario { print(text) } else { simulate_text(text, options.trace) }
    }
  }
}

fn main() -> u8 {
  command = cli.read<Command>("txsim") catch e { return cli.report(e) }
  perform(command) catch failure {
    return io.report(failure.trouble.exit_code, "txsim: {system.unquoted_line(failure.message)}")
  }

  0
}
