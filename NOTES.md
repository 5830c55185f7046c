# Notes

## Open questions about the spec
None. README.md gives the rules and limits that the owner has settled.

## Rules that must always hold
1. A change that's marked safe misses no deadline, whenever it's requested, as long as each job
   stays within its declared cost and the change before it is over. Only a trip may interrupt a
   change, and nothing interrupts a trip or a change into the trip's mode.
2. A task that both modes share keeps its release times exactly.
3. A job that has been released is allowed to finish, even if its task is on the way out.
4. No change takes longer than the bound that's printed for it.
5. A change that can't be shown safe is never marked safe, and is reported with the offending task.
   That task fails the analysis with every choice of allowed delays: for a trip, the change's too.
6. No incoming task waits longer than its `max_delay`, or longer than the analysis and the timer's
   step need it to.
7. If there's a table, every task that was declared is in some mode.
8. Cutting a simulation short never changes a verdict, a bound, a delay or the exit code, and the
   output always says that it happened.
9. If a trip row is safe, no deadline is missed and the trip is over within its bound, whichever
   tick it comes in. Rules 5, 6 and 8 hold for a trip row as they do for a change.
10. A task that a trip keeps has its release times exactly, and a trip drops no released job.
11. A `#` that touches a word never hides the rest of a line that has words before it.
12. Every delay in the table is a whole multiple of the timer's step, and a row's bound and
    simulation are for the delays that it prints.
13. A description with `timer 1` gives the same table as it does with no `timer` line.

## Other rules
- An outgoing job that's due in the very tick of the request is still released.
- A job that finishes exactly on its deadline is on time.
- The old tasks may be in any phase, so a mode has to fit even if all of its tasks start together.
- A task that has another period or cost in another mode is declared as two tasks. The outgoing
  one's last job may then still be unfinished when the incoming one's first is released.
- The analysis assumes that a task loses every tie in priority, while the kernel runs the job that
  has waited longest. So an unsafe change with ties may show `no miss` in the simulated column.
- The replay of an unsafe change is one run, which goes on past the named task's deadline for 100
  periods of the slowest task. It's cut off so that it has at most ten million jobs.
- A run of a safe change goes on for twice the bound after the request, and only then has it
  finished. The run that reaches the limit of jobs stops at the last tick whose releases all fit. A
  missed deadline or an exceeded bound up to there stops the program, as it does in a whole run.
- Incoming tasks of equal priority get their delays in the order that their mode lists them.
- If several tasks could miss, the most urgent is named, but a mode that doesn't fit comes first.
  Among equals, the old mode's tasks come before the incoming ones, each in its mode's order.
- The reason for an unsafe change doesn't list a task whose delay limit is 10^12 ticks, even if the
  timer's step rounds that down. If that leaves a row with none to list, its reason has no brackets.
- A mode may have no tasks. A description with fewer than two modes is refused.
- Of the tasks that are in no mode, the first in the file is named, and only if the description has
  no other mistake.
- Text that could hide a task or a change is refused: a Unicode space or a control character in a
  name, and a line break other than LF or CR LF with text on both sides.
- A task that a trip stops still releases a job that's due in the very tick of the trip, even if
  that's its first job and the tick of the request too.
- A mode that's declared below the `trip` line gets its change to the trip's mode too.
- In an unsafe trip row `a -> b -> stop`, tasks that tie are named in this order: those of a, those
  that the change starts, and those that the trip starts, each in its mode's order.
- If only a busy period that starts after the request makes a trip unsafe, the replay starts b's
  tasks together, as that of `b -> stop` does.
- If such a busy period is a trip's slowest, the first run still carries out the change. It lines up
  b's tasks as nearly as the change's delays let it, so it may fall short of the bound.
- A trip's second run lines tasks up to hold up the first job that can end last.
- A run of a safe trip goes on for twice the trip row's bound after the trip.
- A bound is at least one tick.
- The same input always gives the same table, since the simulation's random runs have a fixed seed.
