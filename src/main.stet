// modeplan FILE
//
// Reads a controller's tasks and modes, plans and simulates each mode change, and prints a table.
import cli
import io
import parallel
import system
import ./controller { Change, Ticks, max_ticks }
import ./description
import ./exercise
import ./planner
import ./report { Outcome, Row }
import ./transition

// Finds the release delays that make a controller's mode changes safe. Exits with 0 if every change
// is safe, 1 if any isn't, and 2 if the input can't be used.
data Options {
  file: cli.File,                // the controller's tasks and modes
  max_delay: Ticks = max_ticks,  // delay no task by more than this

  // simulate each safe change N times in full, and not 100 times with a limit on their jobs
  runs: Runs?,
}

type Runs = Int where it >= 1

Options is cli.Cli {
  file as "FILE", max_delay as "--max-delay TICKS", runs as "--runs N"
}

const exit_all_safe: u8 = 0
const exit_unsafe: u8 = 1
const exit_bad_input: u8 = 2

spec fn has_verdict(outcome: Outcome, verdict: planner.Verdict) -> Bool {
  match outcome {
    :safe(plan, _) => verdict == :safe(plan)
    :unsafe(hazard, _) => verdict == :unsafe(hazard)
  }
}

fn examine(change: Change, max_delay: Ticks, asked_runs: Runs?) -> Outcome {
  claim has_verdict(result, planner.plan(transition.members(change), max_delay))

  // A safe row shows what the kernel really made of its plan, so a contradiction leaves no row.
  claim if result is :safe(plan, timing) {
    any exercise.longest_duration(tried, _, _) returned found { tried == plan and found == timing }
  }

  // The runs that were asked for have no limit.
  claim before exercise.longest_duration(_, runs, max_jobs) {
    if asked_runs is some(asked) {
      runs == asked and max_jobs is none
    } else {
      runs == 100 and max_jobs == 50_000_000
    }
  }

  match planner.plan(transition.members(change), max_delay) {
    :safe(plan) => {
      runs = asked_runs else exercise.default_runs
      max_jobs: Size? = if asked_runs is none { exercise.max_default_jobs } else { none }
      timing = exercise.longest_duration(plan, runs, max_jobs) catch contradiction {
        panic("the simulation of {change} contradicts its plan: {contradiction}")
      }

      :safe(plan, timing)
    }
    :unsafe(hazard) => :unsafe(hazard, exercise.replay(hazard))
  }
}

fn report_bad_input(message: Str) -> u8 {
  io.report(exit_bad_input, "modeplan: {system.unquoted_line(message)}")
}

spec fn joined(lines: [Str]) -> [u8] { lines.flat_map(line => "{line}\n".bytes) }

fn print_lines(lines: [Str]) {
  claim io.printed() == joined(lines)

  for line in lines { Console.print(line) }
}

fn main() -> u8 {
  // The table has the planner's verdict on each change in the file, under the options given.
  claim before report.render(rows) {
    any cli.read<Options>(_, _, _, _, _) returned options {
      any io.read_text(_, _) returned text {
        any description.parse(parsed) returned described {
          parsed == text
            and rows.size == described.changes.size
            and every index, change in described.changes {
              rows[index].change == change
                and rows[index].outcome == examine(change, options.max_delay, options.runs)
                and has_verdict(
                  rows[index].outcome,
                  planner.plan(transition.members(change), options.max_delay),
                )
            }
        }
      }
    }
  }

  // That table is all that's printed, and the exit code says whether it's all safe.
  claim every report.render(rows) returned table {
    io.printed() == joined(table.lines())
      and result == if rows.all(row => row.outcome is :safe(_, _)) { 0 } else { 1 }
  }

  // Without a table, input can't pass for safe. The command line's own exit code may be for --help.
  claim report.render called or cli.report called or result == 2

  options = cli.read<Options>("modeplan") catch e { return cli.report(e) }
  text = io.read_text(options.file.path()) catch e { return report_bad_input("{e}") }
  described = description.parse(text) catch mistake { return report_bad_input("{mistake}") }

  rows = parallel.map(described.changes, change => Row {
    change,
    outcome: examine(change, options.max_delay, options.runs),
  })

  print_lines(report.render(rows).lines())
  if rows.all(row => row.outcome is :safe(_, _)) { exit_all_safe } else { exit_unsafe }
}
