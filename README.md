# modeplan

Works out when a real-time controller may release new tasks as it changes modes, so that leftover
work can't cause a missed deadline. It finds the release delays by integer response-time analysis,
bounds how long each change takes, and then carries each change out in a simulated kernel.

    $ stet build -o modeplan
    $ ./modeplan examples/turbine.txt
    change                       verdict  bound  simulated  release delays
    starting -> generating       safe     98800      98800  excitation +0, governor +9400, metering +13750
    starting -> shutting_down    safe     74850      74850  gate_closure +0, brakes +16800
    generating -> shutting_down  safe     99000      99000  gate_closure +0, brakes +0, lift_pump +40000
    shutting_down -> starting    safe     89000      89000  run_up +0, synchronizer +18500

- **release delays** say how long after the request each incoming task releases its first job.
- **bound** is a limit on how long the change can take. By then the processor has caught up with all
  of its work, and each incoming task has finished its first job. **The next change mustn't be
  requested any sooner.**
- **simulated** is the longest that it took in the kernel, over 100 runs.

A safe change's 100 runs may together release fifty million jobs. If they need more, **simulated** is
the longest of the runs that finished, or `cut off` if none did, and a line under the table says so:

    a -> b: the simulation was cut off; --runs 100 runs it in full

The verdict, the bound and the delays don't depend on it. `--runs N` carries out N runs in full,
however long they take.

`--max-delay TICKS` limits every delay, so `--max-delay 0` shows what would happen with none. A
change that can't be shown safe is reported with the offending task, and replayed in the kernel:

    $ ./modeplan examples/turbine.txt --max-delay 15000
    change                       verdict  bound  simulated  release delays
    starting -> generating       safe     98800      98800  excitation +0, governor +9400, metering +13750
    starting -> shutting_down    UNSAFE       -     missed  -
    generating -> shutting_down  safe     90000      90000  gate_closure +0, brakes +13950, lift_pump +0
    shutting_down -> starting    safe     71950      71950  run_up +13150, synchronizer +13150

    starting -> shutting_down: bearings may miss its deadline of 20000 with the longest delays allowed (gate_closure +0, brakes +15000)

There, **simulated** is `missed` if any task missed a deadline in the replay, `no miss` if none did,
and `cut off` if the replay was too long to finish. It's one run, so `no miss` doesn't mean safe.

The most urgent incoming task gets the shortest delay that's safe, then the next, and so on, even
where that lengthens the bound, as it does in the first table's last two rows.

It exits with 0 if every row is safe, 1 if any isn't, and 2 if the input can't be used. If it
can't write the table, or panics, it exits with 101.

## Describing a controller

    task pump  priority 3  period 10  cost 4
    task brake priority 2  period 10  cost 4  max_delay 12
    task guard priority 1  period 20  cost 6  deadline 10  # This is a comment.
    mode run   pump guard
    mode stop  brake guard
    change run stop
    trip stop

- Times are whole ticks of any one unit, up to 10^12. The job with the largest priority runs.
- `deadline` is the period unless it's given, and cost ≤ deadline ≤ period.
- `max_delay` is the longest that a change may hold back the task's first release.
- Every task has to be in some mode, though no `change` line need mention that mode.
- Declare a name before you use it. With no `change` lines, every change between modes is planned.
- One `trip` line may name the mode that an emergency trip goes to. It isn't a `change` line.
- One `timer STEP` line, anywhere in the file, makes every delay a multiple of STEP ticks.
- A line's first `#` starts a comment if only spaces or tabs come before it, or if it has a space or
  a tab before it, and a space, a tab or the line's end after it. Any other is refused, as in
  `mode unit #2 p q` or `mode C# p q`. **`mode unit # 2 p q` can't be told from a comment,** so it's
  an empty mode named `unit`.

At a request, outgoing tasks stop releasing jobs, jobs already released run to their end, and shared
tasks carry on as they were.

## Emergency trips

A trip doesn't wait for a change to be over. With a `trip MODE` line, every other mode gets a change
to that mode, and each safe change that ends elsewhere gets a *trip row*:

    $ (cat examples/turbine.txt; echo trip shutting_down) > tripped.txt
    $ ./modeplan tripped.txt
    change                                      verdict  bound  simulated  release delays
    starting -> generating                      safe     94650      94650  excitation +0, governor +17000, metering +12250
    starting -> shutting_down                   safe     74850      74850  gate_closure +0, brakes +16800
    generating -> shutting_down                 safe     99000      99000  gate_closure +0, brakes +0, lift_pump +40000
    shutting_down -> starting                   safe     89000      89000  run_up +0, synchronizer +18500
    starting -> generating -> shutting_down     safe     96600      96600  gate_closure +0, brakes +17600, lift_pump +37600
    shutting_down -> starting -> shutting_down  safe     93150      93150  gate_closure +0, brakes +19500

Say the trip's mode is `stop`. A controller takes all of its delays from this one table:

| When | It uses the delays of | They count from |
|-|-|-|
| `a -> b` is requested | `a -> b` | the request |
| A trip comes in the tick of that request, or before that row's bound has passed | `a -> b -> stop` | the trip |
| A trip comes in mode b, with no change under way | `b -> stop` | the trip |
| A trip comes during a change into `stop`, or during a trip | none: nothing interrupts those | |

A trip row's delays hold however late the trip comes, so a controller may also keep to them until
its next request. Its bound counts from the trip. By then the processor has caught up, and each task
of `stop` that the change or the trip started has finished its first job. The next change may be
requested then.

At a trip during `a -> b`:
- A task in both b and `stop` keeps its release times, even if it's still waiting for its first.
- A task of b that isn't in `stop` releases nothing after the trip's tick, so it may never start.
- A task of `stop` that isn't in b starts its trip delay after the trip. So does one that the change
  has just stopped, which the analysis counts as two tasks that tie.
- Every job that has been released finishes, and keeps its deadline.

A change's own delays are the shortest that leave room for its trip, which is why governor now waits
17000 and not 9400. Then the trip delays are the shortest that are safe. `max_delay` and
`--max-delay` limit both. If no delays make the trip safe, the change keeps the row that it would
have alone, and the trip row is UNSAFE. That row is judged, replayed and explained with the longest
delays allowed, for the change and the trip both, so no delays can save the task that it names. Its
brackets list the tasks that either starts, if they have a limit and are at least as urgent as that
task. The most urgent comes first, and among equals the change's come before the trip's, each in its
mode's order.

## Delays that a timer can count

The turbine's times are in microseconds. If the timer that holds a task back only counts whole
milliseconds, say so with a `timer` line, whose step may be from 1 to 10^12 ticks:

    $ (cat examples/turbine.txt; echo timer 1000) > timed.txt
    $ ./modeplan timed.txt
    change                       verdict  bound  simulated  release delays
    starting -> generating       safe     98800      98800  excitation +0, governor +10000, metering +10000
    starting -> shutting_down    safe     74850      74850  gate_closure +0, brakes +17000
    generating -> shutting_down  safe     99000      99000  gate_closure +0, brakes +0, lift_pump +40000
    shutting_down -> starting    safe     89000      89000  run_up +0, synchronizer +19000

Each delay, a trip's too, is the shortest multiple of the step that's safe, in the usual order, and
may be 0. That isn't the same as rounding the first table up: once governor waits 10000, metering
needs only 10000, and not 14000. A row's bound and its simulation are for the delays that it prints.

The timer starts at the request, or at the trip, and those may come in any tick. Nothing but the
delays has to be a multiple. `max_delay` and `--max-delay` allow the last multiple that's within
them, so a change that's safe with no `timer` line may be unsafe with one.

## Limits

- Only a trip may interrupt a change, and only if its trip row is safe. Any other request that comes
  one tick before the bound has passed can miss a deadline.
- The controller has one processor, with fixed priorities and preemption. Its tasks share no locks,
  no deadline is beyond its period, and the kernel's overhead has to be counted in the costs.
- With no `max_delay` or `--max-delay`, a delay may be up to 10^12 ticks.

### How long it takes
These times are from four cores, with no options. The example takes milliseconds, and these take
seconds:

| Controller | Time |
|-|-|
| Three to nine tasks, with fast loops above hourly tasks that have nothing to spare, even with a trip | 1 to 3 s |
| Three modes of 300 tasks, with periods from 1 ms to 1 s, at 90% to 100% load | 6 to 12 s |
| Three full modes of 30 such tasks, with a trip | under 2 s |

Much of that is the simulation. Fifty million jobs take a few seconds, for each row that needs them,
and `--runs 1` takes as long as its one run does.

Some controllers still take minutes:
- **Many tasks in modes that are as full as they can be.** Three modes of 1,000 took 205 s. With a
  trip, three of 100 took 17 s, and three of 300 hadn't finished after 280 s.
- **Fast loops whose periods have no small common multiple,** if they load two modes alike above a
  slow task that has nothing to spare. A trip that restarts such loops counts too. The time grows at
  least as fast as the jobs in a busy period. Loops of 250, 370 and 1,010 µs that give way to loops
  of 310, 530 and 970 µs, both at 90% load, took 28 s above an hourly task, and 8 minutes above one
  that runs every six hours.
- **The same, with a trip to a third mode of that load.** The time then grows with the square of
  those jobs. It was 0.3 s above a task that runs ten times a second, and 24 s above one that runs
  once a second, so an hourly one is out of reach.

## What's proved, and what's tested

### Proved
Each of these holds if the program finishes. That it finishes, without a panic, is only tested.

**A safe change,** for every request time, every phasing of the old tasks, and any costs up to the
declared ones:
- No job misses its deadline, and the change is over within its bound. The same goes for any series
  of safe changes, through any modes, if each is requested no sooner than the bound of the one
  before.
- This is proved of a mathematical model of the scheduler (src/guarantees.stet), and not of the
  simulated kernel or a real one.

**A safe trip row,** in the same model, for every request time and every trip time from then on:
- No job misses its deadline, and the trip is over within its bound. A series may have trips in it.

**The plan.** These are about the analysis, which assumes that a task loses every tie in priority.
- It has each task of both modes in its right role. The most urgent comes first, and incoming tasks
  that tie are in the order that their mode lists them.
- Each delay is a multiple of the timer's step, and isn't over its limit. Only such delays count as
  allowed, here and for a trip.
- No shorter allowed delay would pass the analysis, unless an earlier task waited longer. A change
  with a safe trip row may wait longer than this, to leave room for its trip.
- The bound is the shortest that the analysis can show for those delays.
- A change is unsafe only if some task fails the analysis with every choice of allowed delays. The
  planner blames the first task whose mode doesn't fit, or else the first that fails with the
  longest delays. That the line under the table names this task is only tested.

**The plan for a trip.**
- Just the safe changes that don't end in the trip's mode get one, and each task has its right role.
- Each delay is allowed. No shorter allowed one would pass the analysis, unless an earlier one were
  longer. The change's delays count as earlier than the trip's.
- The bound is the shortest that the analysis can show for those delays.
- The change's row has the delays that its trip was planned with. They pass the analysis with no trip
  too, and its bound is the shortest for them.
- A trip is unsafe only if no allowed delays pass the analysis, and its change then keeps the
  verdict that it has alone. The planner blames the most urgent task whose mode doesn't fit, or else
  the most urgent that fails with the longest delays. That task fails with every choice of allowed
  delays, the change's included. The order among equals, and the line under the table, are only
  tested.

**The simulated kernel,** before, at and after the request and the trip:
- A shared task makes every release at its exact time. An outgoing one does up to and including the
  tick of the request, and then makes none. An incoming one starts exactly its delay after the
  request.
- The same goes for the tasks that a trip keeps, stops and starts.
- A job that has been released is never dropped, and only counts as finished once it has run for the
  whole cost that it started with. That this is the cost that the run asked for is only tested.
- If the kernel is run for any length of time, and a job waits throughout, the processor is never
  idle and runs no less urgent job.

**Simulating a safe change or trip.** The verdict, the bound, the delays and the exit code are the
planner's, whether or not the simulation is cut off. The rest is only partly proved:
- If a run is found to contradict the plan, there's no table, even if that run was cut off. Finding
  the contradiction is only tested.
- The simulation makes as many runs as it's asked for, with no limit, or else 100 with a limit of
  fifty million jobs. Counting the jobs, and picking the longest run, are only tested.
- A simulation that stops short says that it was cut off, and a row that says so gets a line under
  the table.
- The steps that join these up aren't proved: that each row's simulation is given `--runs`, that
  each run puts the printed delays through the kernel for its full length, and that the row shows
  that simulation's result. So **simulated** rests on tests.

**Reading and printing.**
- If a description is accepted, each mode has the tasks that its line lists, in order, and each task
  has the numbers that its line gives. Every listed change is planned, or every change if none is.
- A description is accepted only if no line's first `#` has words before it and touches a word.
- A description is accepted only if each task that it declares is on some mode's line.
- It has at most one `trip` line. The trip goes to that line's mode, and every other mode has a
  change to it.
- It has at most one `timer` line. The step is that line's number, or 1 if there's none.
- The table has a row for each change, and then their trip rows in the same order. The cells hold
  the planner's verdict, bound and delays, under `--max-delay` and that step. Lining the cells up
  in columns is only tested.
- That table is what's printed, and the exit code says whether every row is safe.

### Checked on every run
If one of these fails, the program panics and prints no table.
- The delays and the bound that the searches find pass the analysis. The proofs about a safe change
  or trip rest on this check.
- The analysis can't show the processor catching up a tick sooner. The proof that the bound is the
  shortest rests on this one.
- No simulated run of a safe change or trip misses a deadline or exceeds the bound.

### Only tested
Against a plain tick-by-tick scheduler, on generated task sets:
- How the kernel gives each job its cost, breaks ties, notices a missed deadline and times a change or a
  trip.
- If priorities are distinct, the analysis asks for no more than it has to: a delay that's a step
  shorter, or a change that's called unsafe, really can miss a deadline. The bound is really
  reached, unless a first job's response time sets it.
- A trip that restarts no task asks for no more either, if the new mode's tasks may be in any phase.
  If its slowest busy period holds the request, that's its first run, and it reaches the bound
  unless a first job sets it.
- The replay of an unsafe change shows a miss whenever that scheduler does.
- A simulation is cut off just when its jobs pass the limit, and has by then found any miss or
  exceeded bound that the scheduler finds with those jobs.
- That scheduler also agrees with the proofs, for one change, for quick tours of several modes, and
  for a trip with a change at its bound.

On generated descriptions with no trip, from the file to standard output:
- A valid description is accepted, and just the changes that it asks for are printed, in order.
- Of the tasks that are in no mode, the first is named, with its line.
- The columns keep the cells' text, and each unsafe change has a line that names its task.

On generated modes that fill the processor exactly: a distant deadline doesn't hold up the verdict.

On generated busy periods of hundreds of jobs: the search finds the earliest request and trip that
fail the analysis, which are the ones that a replay or a first run uses.

On generated controllers with fast loops above hourly tasks, or with full modes of 300 tasks:
planning takes seconds (test/speed.sh).

On generated safe changes whose periods are far apart: a limit on the jobs ends the simulation.

By example: the refusal of bad input, the wording of each reason, which runs are simulated, the
order of the changes that a trip adds, and the replay's limit of ten million jobs.
