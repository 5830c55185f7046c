# modeplan

A turbine's controller runs one set of periodic tasks while it starts, another while it generates,
and a third while it shuts down. Each of these *modes* may fit the processor alone, and yet a change
between two of them can miss a deadline, because the old tasks' last jobs meet the new tasks' first.

modeplan is a command that works out how long to hold each new task back so that this can't happen.
You give it the tasks and the modes. It finds the delays by integer response-time analysis, bounds
how long each change takes, and then carries each change out in a simulated kernel.

## Planning a change

This controller has two modes. `guard` runs in both and needs 6 ticks in every 10, which leaves room
for `pump` or for `brake`, but not for both at once. Run these commands in the project's folder:

    $ cat examples/pump.txt
    task pump  priority 3  period 10  cost 4
    task brake priority 2  period 10  cost 4
    task guard priority 1  period 10  cost 6
    mode run   pump guard
    mode stop  brake guard
    change run stop
    $ stet build -o modeplan
    $ ./modeplan examples/pump.txt
    change       verdict  bound  simulated  release delays
    run -> stop  safe        14         14  brake +10

So the change is safe if `brake` starts 10 ticks after it's requested, and it's over within 14. At a
request, outgoing tasks stop releasing jobs, jobs already released run to their end, and shared
tasks carry on as they were.

- The **release delays** say how long after the request each incoming task releases its first job.
- The **bound** is a limit on how long the change can take. By then the processor has caught up with
  all of its work, and each incoming task has finished its first job. **The next change mustn't be
  requested any sooner.**
- The **simulated** time is the longest that the change took in the kernel, over 100 runs.

`--max-delay TICKS` limits every delay, so `--max-delay 0` shows what would happen with none. A
change that can't be shown safe is reported with the offending task, and replayed in the kernel:

    $ ./modeplan examples/pump.txt --max-delay 9
    change       verdict  bound  simulated  release delays
    run -> stop  UNSAFE       -     missed  -

    run -> stop: guard may miss its deadline of 10 with the longest delays allowed (brake +9)

There, **simulated** is `missed` if any task missed a deadline in the replay, `no miss` if none did,
and `cut off` if the replay was too long to finish. It's one run, so `no miss` doesn't mean safe.

The command exits with 0 if every row is safe, 1 if any isn't, and 2 if the input can't be used. If
it can't write the table, or panics, it exits with 101.

### A whole turbine

examples/turbine.txt describes a hydropower unit with twelve tasks, whose times are in microseconds:

    $ ./modeplan examples/turbine.txt
    change                       verdict  bound  simulated  release delays
    starting -> generating       safe     98800      98800  excitation +0, governor +9400, metering +13750
    starting -> shutting_down    safe     74850      74850  gate_closure +0, brakes +16800
    generating -> shutting_down  safe     99000      99000  gate_closure +0, brakes +0, lift_pump +40000
    shutting_down -> starting    safe     89000      89000  run_up +0, synchronizer +18500

The most urgent incoming task gets the shortest delay that's safe, then the next, and so on, even
where that lengthens the bound, as it does in the last two rows. With `--max-delay 15000`, their
bounds fall to 90000 and 71950, though the second row becomes unsafe.

### Long simulations

A safe change's 100 runs may together release fifty million jobs. If they need more, **simulated** is
the longest of the runs that finished, or `cut off` if none did, and a line under the table says so:

    a -> b: the simulation was cut off; --runs 100 runs it in full

The verdict, the bound and the delays don't depend on the simulation. `--runs N` carries out N runs
of each safe row in full, however long they take.

## Describing a controller

A description has a line for each task, each mode and each change that you want planned:

    task pump  priority 3  period 10  cost 4
    task brake priority 2  period 10  cost 4  max_delay 12
    task guard priority 1  period 20  cost 6  deadline 10  # This is a comment.
    mode run   pump guard
    mode stop  brake guard
    change run stop
    trip stop

- A task releases a job every `period`, which runs for at most `cost` and has to finish within
  `deadline`. The job with the largest `priority` runs.
- Times are whole ticks of any one unit, up to 10^12.
- `deadline` is the period unless it's given, and cost ≤ deadline ≤ period.
- `max_delay` is the longest that a change may hold back the task's first release.
- Every task has to be in some mode, though no `change` line need mention that mode. A mode that's
  in no row of the table isn't checked.
- Declare a name before you use it. With no `change` lines, every change between modes is planned.
- One `trip` line may name the mode that an emergency trip goes to. It isn't a `change` line.
- One `timer STEP` line, anywhere in the file, makes every delay a multiple of STEP ticks.
- A line's first `#` starts a comment if only spaces or tabs come before it, or if it has a space or
  a tab before it, and a space, a tab or the line's end after it. Any other is refused, as in
  `mode unit #2 p q` or `mode C# p q`. **`mode unit # 2 p q` can't be told from a comment,** so it's
  an empty mode named `unit`.

## Emergency trips

A trip doesn't wait for a change to be over. With a `trip MODE` line, every other mode gets a change
to that mode, and each safe change that ends elsewhere gets a *trip row*. Those rows come last, in
the order of their changes:

    $ (cat examples/turbine.txt; echo trip shutting_down) > tripped.txt
    $ ./modeplan tripped.txt
    change                                      verdict  bound  simulated  release delays
    starting -> generating                      safe     94650      94650  excitation +0, governor +17000, metering +12250
    starting -> shutting_down                   safe     74850      74850  gate_closure +0, brakes +16800
    generating -> shutting_down                 safe     99000      99000  gate_closure +0, brakes +0, lift_pump +40000
    shutting_down -> starting                   safe     89000      89000  run_up +0, synchronizer +18500
    starting -> generating -> shutting_down     safe     96600      96600  gate_closure +0, brakes +17600, lift_pump +37600
    shutting_down -> starting -> shutting_down  safe     93150      93150  gate_closure +0, brakes +19500

Say the trip's mode is `stop`. A controller takes all of its delays from this one table:

| When | It uses the delays of | They count from |
|-|-|-|
| `a -> b` is requested | `a -> b` | the request |
| A trip comes in the tick of that request, or before that row's bound has passed | `a -> b -> stop` | the trip |
| A trip comes in mode b, with no change under way | `b -> stop` | the trip |
| A trip comes during a change into `stop`, or during a trip | none: nothing interrupts those | |

A trip row's delays hold however late the trip comes, so a controller may also keep to them until
its next request. Its bound counts from the trip. By then the processor has caught up, and each task
of `stop` that the change or the trip started has finished its first job. The next change may be
requested then.

This is what happens at a trip during `a -> b`:
- A task in both b and `stop` keeps its release times, even if it's still waiting for its first.
- A task of b that isn't in `stop` releases nothing after the trip's tick, so it may never start.
- A task of `stop` that isn't in b starts its trip delay after the trip. So does one that the change
  has just stopped, which the analysis counts as two tasks that tie.
- Every job that has been released finishes, and keeps its deadline.

A change's own delays are the shortest that leave room for its trip, which is why governor now waits
17000 and not 9400. Then the trip delays are the shortest that are safe. `max_delay` and
`--max-delay` limit both. If no delays make the trip safe, the change keeps the row that it would
have alone, and the trip row is UNSAFE. That row is judged, replayed and explained with the longest
delays allowed, for the change and the trip both, so no delays can save the task that it names. Its
brackets list the tasks that either starts, if they have a limit and are at least as urgent as that
task. The most urgent comes first, and among equals the change's come before the trip's, each in its
mode's order.

## Delays that a timer can count

The turbine's times are in microseconds. If the timer that holds a task back only counts whole
milliseconds, say so with a `timer` line, whose step may be from 1 to 10^12 ticks:

    $ (cat examples/turbine.txt; echo timer 1000) > timed.txt
    $ ./modeplan timed.txt
    change                       verdict  bound  simulated  release delays
    starting -> generating       safe     98800      98800  excitation +0, governor +10000, metering +10000
    starting -> shutting_down    safe     74850      74850  gate_closure +0, brakes +17000
    generating -> shutting_down  safe     99000      99000  gate_closure +0, brakes +0, lift_pump +40000
    shutting_down -> starting    safe     89000      89000  run_up +0, synchronizer +19000

Each delay, a trip's too, is the shortest multiple of the step that's safe, in the usual order, and
may be 0. That isn't the same as rounding the earlier delays up: once governor waits 10000,
metering needs only 10000, and not 14000. A row's bound and its simulation are for the delays that
it prints.

The timer starts at the request, or at the trip, and those may come in any tick. Nothing but the
delays has to be a multiple. `max_delay` and `--max-delay` allow the last multiple that's within
them, so a change that's safe with no `timer` line may be unsafe with one.

## Limits

- Only a trip may interrupt a change, and only if its trip row is safe. Any other request that comes
  one tick before the bound has passed can miss a deadline.
- The controller has one processor, with fixed priorities and preemption. Its tasks share no locks,
  no deadline is beyond its period, and the kernel's overhead has to be counted in the costs.
- With no `max_delay` or `--max-delay`, a delay may be up to 10^12 ticks.

### How long it takes
These times are from four cores, with no options. The turbine takes milliseconds, and these take
seconds:

| Controller | Time |
|-|-|
| Three to nine tasks, with fast loops above hourly tasks that have nothing to spare, even with a trip | 1 to 3 s |
| Three modes of 300 tasks, with periods from 1 ms to 1 s, at 90% to 100% load | 6 to 12 s |
| Three full modes of 30 such tasks, with a trip | under 2 s |

Much of that is the simulation. Fifty million jobs take a few seconds, for each row that needs them,
and `--runs 1` takes as long as its one run does.

Three kinds of controller still take minutes:
- **Many tasks are slow to plan if their modes are as full as they can be.** Three modes of 1,000
  took 205 s. With a trip, three of 100 took 17 s, and three of 300 hadn't finished after 280 s.
- **So are fast loops whose periods have no small common multiple,** if they load two modes alike
  above a slow task that has nothing to spare. A trip that restarts such loops counts too. The time
  grows at least as fast as the jobs in a busy period, which is a stretch in which the processor
  always has work. Loops of 250, 370 and 1,010 µs that give way to loops of 310, 530 and 970 µs,
  both at 90% load, took 28 s above an hourly task, and 8 minutes above one that runs every six
  hours.
- **Such loops are slower still with a trip to a third mode of that load.** The time then grows with
  the square of those jobs. It was 0.3 s above a task that runs ten times a second, and 24 s above
  one that runs once a second, so an hourly one is out of reach.

## What's proved, and what's only tested

`stet prove --thorough` checks the proofs, and `stet test --thorough --scripts` runs the tests. The
proofs hold if the program finishes. That it finishes, without a panic, is only tested.

### Proved
- **A safe row misses no deadline, and is over within its bound.** That holds whenever the request
  and the trip come, for any phases of the old tasks and any costs up to the declared ones. It also
  holds for a series of safe rows, if each change is requested no sooner than the bound before it.
  This is proved of a mathematical model of the scheduler (src/guarantees.stet), and not of the
  simulated kernel or a real one.
- **The plan asks for no more than the analysis needs.** Each delay is within its limits, and is a
  multiple of the timer's step. No shorter such delay would pass, unless an earlier task waited
  longer, or the change left no room for its trip. The bound is the shortest that the analysis can
  show for those delays. The analysis assumes that a task loses every tie in priority.
- **A row is unsafe only if no allowed delays pass the analysis.** The task that the planner blames
  fails with all of them.
- **The table is for the controller that was described.** Its tasks, modes, trip and timer are the
  ones in the file, and no change that was asked for is left out. The cells hold the planner's
  verdicts, bounds and delays, and the exit code says whether every row is safe. There's no table if
  a task is in no mode, or if a line's first `#` has words before it and touches a word.
- **The simulated kernel releases each job on time, and drops none.** If it's run for any length of
  time, and a job waits throughout, the processor is never idle and runs no less urgent job.
- **A simulation never changes a verdict, a bound or a delay.** If it's cut off, it says so, and if
  it finds that a run contradicts the plan, there's no table.

### Checked on every run
The program checks that the delays and the bound that it has found pass the analysis, and that the
analysis can't show the processor catching up a tick sooner. The proofs about a safe row and its
shortest bound rest on those checks. It also checks that no simulated run of a safe row misses a
deadline or exceeds the bound. If a check fails, it panics and prints no table.

### Only tested
- **The simulated column rests on tests.** They compare the kernel with a plain tick-by-tick
  scheduler on generated tasks, for the jobs' costs, ties, missed deadlines and how long a change
  takes. They also cover that each row is given `--runs`, that each run puts the printed delays
  through the kernel for its full length, that the row shows the longest, and when a run or a replay
  is cut off.
- **That the analysis is exact is only tested,** with the same scheduler. If priorities are distinct
  and a trip restarts no task, a shorter delay or an unsafe row really can miss a deadline, though
  for a trip that may need the new mode's tasks in another phase. A change really reaches its bound,
  unless a first job's response time sets it.
- **The text around the verdicts is only tested.** That covers lining up the columns, the line that
  names an unsafe row's task, the order among equals in a trip's reason, and the order of the changes
  that a trip adds. It's also only tested that a valid description is accepted, and that a bad one
  gets the right message.
- **Speed is only tested,** by test/speed.sh, on generated controllers with fast loops above hourly
  tasks or with full modes of 300 tasks.
