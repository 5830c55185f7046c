// modeplan FILE
//
// Reads a controller's tasks and modes, plans and simulates each mode change, and prints a table.
import cli
import io
import parallel
import system
import ./controller { Change, Ticks, max_ticks }
import ./description
import ./exercise
import ./planner
import ./report { Outcome, Row }
import ./transition

// Finds the release delays that make a controller's mode changes safe. Exits with 0 if every change
// is safe, 1 if any isn't, and 2 if the input can't be used.
data Options {
  file: cli.File,                // the controller's tasks and modes
  max_delay: Ticks = max_ticks,  // delay no task by more than this
  runs: Runs = 100,              // simulate each safe change this many times
}

type Runs = Int where it >= 1

Options is cli.Cli {
  file as "FILE", max_delay as "--max-delay TICKS", runs as "--runs N"
}

const exit_all_safe: u8 = 0
const exit_unsafe: u8 = 1
const exit_bad_input: u8 = 2

fn examine(change: Change, max_delay: Ticks, runs: Runs) -> Outcome {
  match planner.plan(transition.members(change), max_delay) {
    :safe(plan) => {
      longest_run = exercise.longest_duration(plan, runs) catch contradiction {
        panic("the simulation of {change} contradicts its plan: {contradiction}")
      }

      :safe(plan, longest_run)
    }
    :unsafe(hazard) => :unsafe(hazard, exercise.shows_miss(hazard))
  }
}

fn report_bad_input(message: Str) -> u8 {
  io.report(exit_bad_input, "modeplan: {system.unquoted_line(message)}")
}

fn main() -> u8 {
  options = cli.read<Options>("modeplan") catch e { return cli.report(e) }
  text = io.read_text(options.file.path()) catch e { return report_bad_input("{e}") }
  changes = description.parse(text) catch mistake { return report_bad_input("{mistake}") }

  rows = parallel.map(changes, change => Row {
    change,
    outcome: examine(change, options.max_delay, options.runs),
  })

  for line in report.render(rows).lines() { Console.print(line) }
  if rows.all(row => row.outcome is :safe(_, _)) { exit_all_safe } else { exit_unsafe }
}
