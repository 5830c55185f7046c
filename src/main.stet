// modeplan FILE
//
// Reads a controller's tasks and modes, plans and simulates each mode change and each trip, and
// prints a table.
import cli
import io
import parallel
import system
import ./controller { Change, Mode, PositiveTicks, Ticks, max_ticks }
import ./description
import ./exercise
import ./planner
import ./report { Outcome, Row, is_trip_row }
import ./trip

// Finds the release delays that make a controller's mode changes safe. Exits with 0 if every change
// is safe, 1 if any isn't, and 2 if the input can't be used.
data Options {
  file: cli.File,                // the controller's tasks and modes
  max_delay: Ticks = max_ticks,  // delay no task by more than this

  // simulate each safe change N times in full, and not 100 times with a limit on their jobs
  runs: Runs?,
}

type Runs = Int where it >= 1

Options is cli.Cli {
  file as "FILE", max_delay as "--max-delay TICKS", runs as "--runs N"
}

const exit_all_safe: u8 = 0
const exit_unsafe: u8 = 1
const exit_bad_input: u8 = 2

spec fn has_verdict(outcome: Outcome, verdict: planner.Verdict) -> Bool {
  match outcome {
    :safe(plan, _) => verdict == :safe(plan)
    :unsafe(hazard, _) => verdict == :unsafe(hazard)
  }
}

// A change's own row, and its trip row if it has one.
data Examined { own: Row, trip: Row? }

fn examine(
  change: Change,
  stop: Mode?,
  max_delay: Ticks,
  step: PositiveTicks,
  asked_runs: Runs?,
) -> Examined {
  claim result.own.change == change
    and result.own.last_mode == change.to.name
    and not is_trip_row(result.own)
  claim has_verdict(result.own.outcome, trip.plan(change, stop, max_delay, step).change)
  claim if trip.plan(change, stop, max_delay, step).trip is some(verdict) {
    result.trip is some(row)
      and row.change == change
      and is_trip_row(row)
      and stop is some(mode)
      and row.last_mode == mode.name
      and has_verdict(row.outcome, verdict)
  } else {
    result.trip is none
  }

  verdicts = trip.plan(change, stop, max_delay, step)
  own = Row {
    change,
    last_mode: change.to.name,
    outcome: try_out(change, verdicts.change, asked_runs),
  }

  (some(verdict), some(mode)) = (verdicts.trip, stop) else return Examined { own, trip: none }
  Examined {
    own,
    trip: Row { change, last_mode: mode.name, outcome: try_out(change, verdict, asked_runs) },
  }
}

fn try_out(change: Change, verdict: planner.Verdict, asked_runs: Runs?) -> Outcome {
  claim has_verdict(result, verdict)

  // A safe row shows what the kernel really made of its plan, so a contradiction leaves no row.
  claim if result is :safe(plan, timing) {
    any exercise.longest_duration(tried, _, _) returned found { tried == plan and found == timing }
  }

  // The runs that were asked for have no limit.
  claim before exercise.longest_duration(_, runs, max_jobs) {
    if asked_runs is some(asked) {
      runs == asked and max_jobs is none
    } else {
      runs == 100 and max_jobs == 50_000_000
    }
  }

  match verdict {
    :safe(plan) => {
      runs = asked_runs else exercise.default_runs
      max_jobs: Size? = if asked_runs is none { exercise.max_default_jobs } else { none }
      timing = exercise.longest_duration(plan, runs, max_jobs) catch contradiction {
        panic(
          "the simulation of {change} contradicts its plan for the {plan.last_event}: {contradiction}"
        )
      }

      :safe(plan, timing)
    }
    :unsafe(hazard) => :unsafe(hazard, exercise.replay(hazard))
  }
}

fn in_table_order(examined: [Examined]) -> List<Row> {
  claim result.size >= examined.size and every index, both in examined { result[index] == both.own }
  claim result[examined.size..] == examined.filter_map(both => both.trip)

  examined.map(both => both.own) + examined.filter_map(both => both.trip)
}

fn report_bad_input(message: Str) -> u8 {
  io.report(exit_bad_input, "modeplan: {system.unquoted_line(message)}")
}

spec fn joined(lines: [Str]) -> [u8] { lines.flat_map(line => "{line}\n".bytes) }

fn print_lines(lines: [Str]) {
  claim io.printed() == joined(lines)

  for line in lines { Console.print(line) }
}

fn main() -> u8 {
  // The table has a row for each change in the file and then their trip rows, in the same order.
  // Each has the planner's verdict under the options given, in the steps of the file's timer.
  claim before report.render(rows) {
    any cli.read<Options>(_, _, _, _, _) returned options {
      any io.read_text(_, _) returned text {
        any description.parse(parsed) returned described {
          any in_table_order(examined) returned ordered {
            parsed == text
              and rows == ordered
              and examined.size == described.changes.size
              and every index, change in described.changes {
                examined[index] == examine(
                  change,
                  described.trip,
                  options.max_delay,
                  described.timer else 1,
                  options.runs,
                )
              }
          }
        }
      }
    }
  }

  // That table is all that's printed, and the exit code says whether it's all safe.
  claim every report.render(rows) returned table {
    io.printed() == joined(table.lines())
      and result == if rows.all(row => row.outcome is :safe(_, _)) { 0 } else { 1 }
  }

  // Without a table, input can't pass for safe. The command line's own exit code may be for --help.
  claim report.render called or cli.report called or result == 2

  options = cli.read<Options>("modeplan") catch e { return cli.report(e) }
  text = io.read_text(options.file.path()) catch e { return report_bad_input("{e}") }
  described = description.parse(text) catch mistake { return report_bad_input("{mistake}") }

  examined = parallel.map(described.changes, change => {
    examine(change, described.trip, options.max_delay, described.timer else 1, options.runs)
  })

  rows = in_table_order(examined)
  print_lines(report.render(rows).lines())
  if rows.all(row => row.outcome is :safe(_, _)) { exit_all_safe } else { exit_unsafe }
}
