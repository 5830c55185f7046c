// A controller's tasks, its modes, and the changes between them.

// Times are whole ticks, of any one unit. A trillion nanoseconds is over 16 minutes, and the limit
// keeps sums of times far from overflow.
pub const max_ticks = 1_000_000_000_000

pub type Ticks = Int where 0 <= it <= max_ticks
pub type PositiveTicks = Int where 1 <= it <= max_ticks

// A task releases a job every `period`. The job runs for at most `cost`, and has to finish within
// `deadline` of its release.
pub data Task {
  name: Text,
  priority: Int,  // The ready job with the largest number runs.
  period: PositiveTicks,
  cost: PositiveTicks,
  deadline: PositiveTicks,
  max_delay: Ticks = max_ticks,  // The longest that a change may hold back the first release.
} where cost <= deadline <= period

pub data Mode { name: Text, tasks: List<Task> }

pub data Change { from: Mode, to: Mode }

Change is Shown {
  fn text(self) -> Text { "{@from.name} -> {@to.name}" }
}
