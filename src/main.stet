// The command line. Only this module reads and writes anything.
import cli
import io
import system
import ./census { Census }
import ./plan { Plan }
import ./report

// Counts and numbers the distinct rings of motifs that fit around a bowl.
type Command =
  | count(plan: cli.File)  // count the designs, and group them by how often they repeat

Command is cli.Cli

// The ways that a run can fail. Each one holds the message for the user.
type Failure = bad_input(Text) | output_lost(Text)

fn read_plan(file: cli.File) -> Plan {
  text = io.read_text(file.path()) catch e { fail Failure.bad_input(e.unquoted()) }
  plan.parse(text) catch e {
    line = if e.line_number is some(number) { ", line {number}" } else { "" }
    fail Failure.bad_input("{file.text()}{line}: {e.message}")
  }
}

fn print(text: Str) {
  io.with_stdout(add => add(text)) catch e {
    fail Failure.output_lost("the output is incomplete: {e.unquoted()}")
  }
}

fn count(plan: Plan) { print(report.counts(plan, Census(plan.bowl))) }

fn run(command: Command) {
  match command {
    :count(plan) => count(read_plan(plan))
  }
}

// Prints the message on standard error, with any control characters escaped, and returns the code.
fn report_error(exit_code: u8, message: Str) -> u8 {
  io.report(exit_code, "bowl: {system.unquoted_line(message)}")
}

fn main() -> u8 {
  command = cli.read<Command>("bowl") catch e { return cli.report(e) }
  run(command) catch failure {
    return match failure {
      :bad_input(message) => report_error(2, message)
      :output_lost(message) => report_error(3, message)
    }
  }

  0
}
