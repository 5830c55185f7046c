# Notes

## Rules that must always hold
Here a *row* is a change or a trip, and its *event* is the request or the trip that it counts from.

1. A safe row misses no deadline, whichever tick its event comes in, as long as each job stays within
   its declared cost and the change before it is over. Only a trip may interrupt a change, and
   nothing interrupts a trip or a change into the trip's mode.
2. A safe row is over within the bound that's printed for it.
3. A task that an event keeps has its release times exactly.
4. A job that has been released is allowed to finish, even if its task is on the way out.
5. A row that can't be shown safe is never marked safe, and is reported with the offending task.
   That task fails the analysis with every choice of allowed delays: for a trip, the change's too.
6. Every delay is a whole multiple of the timer's step, which is 1 if there's no `timer` line. It's
   no longer than the task's `max_delay`, or than the analysis and that step need it to be. A row's
   bound and simulation are for the delays that it prints.
7. Cutting a simulation short never changes a verdict, a bound, a delay or the exit code, and the
   output always says that it happened.
8. If there's a table, every task that was declared is in some mode.
9. A `#` that touches a word never hides the rest of a line that has words before it.

## Other rules

### Descriptions
- A mode may have no tasks. A description with fewer than two modes is refused.
- A task that has another period or cost in another mode is declared as two tasks. The outgoing
  one's last job may then still be unfinished when the incoming one's first is released.
- Of the tasks that are in no mode, the first in the file is named, and only if the description has
  no other mistake.
- Text that could hide a task or a change is refused: a Unicode space or a control character in a
  name, and a line break other than LF or CR LF with text on both sides.
- A mode that's declared below the `trip` line gets its change to the trip's mode too.

### Plans
- A task that an event stops still releases a job that's due in the very tick of that event, even if
  that's its first job, and the request and the trip share the tick.
- A job that finishes exactly on its deadline is on time.
- The old tasks may be in any phase, so a mode has to fit even if all of its tasks start together.
- Incoming tasks of equal priority get their delays in the order that their mode lists them.
- A bound is at least one tick.

### Reasons
- If several tasks could miss, the most urgent is named, but a mode that doesn't fit comes first.
  Among equals, the old mode's tasks come first, then those that the change starts, and then those
  that a trip starts, each in its mode's order.
- A reason doesn't list a task whose delay limit is 10^12 ticks, even if the timer's step rounds that
  down. If that leaves none to list, it has no brackets.

### Simulations
- The same input always gives the same table, since the random runs have a fixed seed.
- The analysis assumes that a task loses every tie in priority, while the kernel runs the job that
  has waited longest. So an unsafe row with ties may show `no miss`.
- A run of a safe row goes on for twice the row's bound after its event, and only then has it
  finished. The run that reaches the limit of jobs stops at the last tick whose releases all fit. A
  missed deadline or an exceeded bound up to there stops the program, as it does in a whole run.
- If a trip's slowest busy period starts after the request, its first run still carries out the
  change. It lines up the new mode's tasks as nearly as the change's delays let it, so it may fall
  short of the bound.
- A trip's second run lines tasks up to hold up the first job that can end last.
- The replay of an unsafe row goes on past the named task's deadline for 100 periods of the slowest
  task. It's cut off so that it has at most ten million jobs.
- If only a busy period that starts after the request makes `a -> b -> stop` unsafe, the replay
  starts b's tasks together, as that of `b -> stop` does.
