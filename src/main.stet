// The command line. Only this module reads and writes anything.
import big { Nat }
import cli
import io
import system
import ./catalog { Catalog }
import ./census { Census }
import ./plan { Plan }
import ./report

// Counts and numbers the distinct rings of motifs that fit around a bowl.
type Command =
  | count(plan: cli.File)              // count the designs, and group them by how often they repeat
  | list(plan: cli.File, ListOptions)  // list the designs in order, with their numbers

data ListOptions {
  from: Nat?,            // start at this design, instead of the first
  limit: Positive = 50,  // list at most this many
}

type Positive = Int where it >= 1, "must be 1 or more"

Command is cli.Cli
ListOptions is cli.Cli { from as "--from NUMBER", limit as "--limit N" }

// The ways that a run can fail. Each one holds the message for the user.
type Failure = refused(Text) | bad_input(Text) | output_lost(Text)

fn read_plan(file: cli.File) -> Plan {
  text = io.read_text(file.path()) catch e { fail Failure.bad_input(e.unquoted()) }
  plan.parse(text) catch e {
    line = if e.line_number is some(number) { ", line {number}" } else { "" }
    fail Failure.bad_input("{file.text()}{line}: {e.message}")
  }
}

fn print(text: Str) {
  io.with_stdout(add => add(text)) catch e {
    fail Failure.output_lost("the output is incomplete: {e.unquoted()}")
  }
}

fn count(plan: Plan) { print(report.counts(plan, Census(plan.bowl))) }

fn list(plan: Plan, options: ListOptions) {
  catalog = Catalog(plan.bowl)
  if options.from is some(number) and not catalog.has_number(number) {
    fail Failure.refused(
      "there's no design {number}, since the plan has {report.designs(catalog.total)}"
    )
  }

  first = options.from else Nat.from_u64(1)
  last = first.add(Nat.from_u64(u64(options.limit - 1)))
  catalog.each_design(first, last, (number, ring) => print(report.list_line(plan, number, ring)))
  if last.compare(catalog.total) < 0 {
    io.print_error(
      "bowl: that's up to number {last}, of {report.designs(catalog.total)}; see --from and --limit"
    )
  }
}

fn run(command: Command) {
  match command {
    :count(plan) => count(read_plan(plan))
    :list(plan, options) => list(read_plan(plan), options)
  }
}

// Prints the message on standard error, with any control characters escaped, and returns the code.
fn report_error(exit_code: u8, message: Str) -> u8 {
  io.report(exit_code, "bowl: {system.unquoted_line(message)}")
}

fn main() -> u8 {
  command = cli.read<Command>("bowl") catch e { return cli.report(e) }
  run(command) catch failure {
    return match failure {
      :refused(message) => report_error(1, message)
      :bad_input(message) => report_error(2, message)
      :output_lost(message) => report_error(3, message)
    }
  }

  0
}
