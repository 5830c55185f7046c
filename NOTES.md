# Notes

## Open questions about the spec
- **Can a change be interrupted, as by an emergency trip?** The spec doesn't say. Here it can't: a
  change is safe only if the one before it is over, which it is once its bound has passed. A
  request that's one tick early can miss a deadline, and in the example a shutdown may have to wait
  98.8 ms. The alternative is to plan such a pair of changes as one, with longer delays.
- **Is the controller as simple as the model?** The spec gives only tasks, priorities and costs. So
  there's one processor, any job can be preempted, no deadline is longer than its period, and tasks
  share no locks. The kernel's own overhead has to be counted in the costs.
- **How long may an incoming task wait?** If each mode fits alone, a long enough wait makes any
  change safe. The spec sets no limit, so without `max_delay` or `--max-delay` it's the largest
  time, 10^12 ticks. The reason for an unsafe change doesn't list a limit of that size.
- **Should the delays be short, or the whole change?** Here the most urgent task starts as soon as
  it can. Holding it back may give a shorter bound: 71,950 and not 89,000 in the example's last row.

## Rules that must always hold
1. A change that's marked safe misses no deadline, whenever it's requested, as long as each job
   stays within its declared cost.
2. A task that both modes share keeps its release times exactly.
3. A job that has been released is allowed to finish, even if its task is on the way out.
4. No change takes longer than the bound that's printed for it.
5. A change that can't be shown safe is never marked safe, and is reported with the offending task.
6. No incoming task waits longer than its `max_delay`, or longer than the analysis needs it to.
7. If there's a table, every task that was declared is in some mode.
8. Cutting a simulation short never changes a verdict, a bound, a delay or the exit code, and the
   output always says that it happened.

## Other rules
- An outgoing job that's due in the very tick of the request is still released.
- A job that finishes exactly on its deadline is on time.
- The old tasks may be in any phase, so a mode has to fit even if all of its tasks start together.
- A task that has another period or cost in another mode is declared as two tasks. The outgoing
  one's last job may then still be unfinished when the incoming one's first is released.
- The analysis assumes that a task loses every tie in priority, while the kernel runs the job that
  has waited longest. So an unsafe change with ties may show `no miss` in the simulated column.
- The replay of an unsafe change is one run, which goes on past the named task's deadline for 100
  periods of the slowest task. It's cut off so that it has at most ten million jobs.
- A run of a safe change goes on for twice the bound after the request, and only then has it
  finished. The run that reaches the limit of jobs stops at the last tick whose releases all fit. A
  missed deadline or an exceeded bound up to there stops the program, as it does in a whole run.
- Incoming tasks of equal priority get their delays in the order that their mode lists them.
- If several tasks could miss, the most urgent is named, but a mode that doesn't fit comes first.
  Among equals, the old mode's tasks come before the incoming ones, each in its mode's order.
- A mode may have no tasks. A description with fewer than two modes is refused.
- Of the tasks that are in no mode, the first in the file is named, and only if the description has
  no other mistake.
- Text that could hide a task or a change is refused: a `#` in the middle of a word, a Unicode space
  or a control character in a name, and a line break other than LF or CR LF with text on both sides.
- A bound is at least one tick.
- The same input always gives the same table, since the simulation's random runs have a fixed seed.
