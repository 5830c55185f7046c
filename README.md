# modeplan

Works out when a real-time controller may release new tasks as it changes modes, so that leftover
work can't cause a missed deadline. It finds the release delays by integer response-time analysis,
bounds how long each change takes, and then carries each change out in a simulated kernel.

    $ stet build -o modeplan
    $ ./modeplan examples/turbine.txt
    change                       verdict  bound  simulated  release delays
    starting -> generating       safe     98800      98800  excitation +0, governor +9400, metering +13750
    starting -> shutting_down    safe     74850      74850  gate_closure +0, brakes +16800
    generating -> shutting_down  safe     99000      99000  gate_closure +0, brakes +0, lift_pump +40000
    shutting_down -> starting    safe     89000      89000  run_up +0, synchronizer +18500

- **release delays** say how long after the request each incoming task releases its first job.
- **bound** is the longest that the change can take. By then the processor has caught up with all of
  its work, and each incoming task has finished its first job. **The next change mustn't be
  requested any sooner.**
- **simulated** is the longest that it took in the kernel, over 100 runs (`--runs N`).

`--max-delay TICKS` limits every delay, so `--max-delay 0` shows what would happen with none. A
change that can't be shown safe is reported with the offending task, and replayed in the kernel:

    $ ./modeplan examples/turbine.txt --max-delay 15000
    change                       verdict  bound  simulated  release delays
    starting -> generating       safe     98800      98800  excitation +0, governor +9400, metering +13750
    starting -> shutting_down    UNSAFE       -     missed  -
    generating -> shutting_down  safe     90000      90000  gate_closure +0, brakes +13950, lift_pump +0
    shutting_down -> starting    safe     71950      71950  run_up +13150, synchronizer +13150

    starting -> shutting_down: bearings may miss its deadline of 20000 with the longest delays allowed (gate_closure +0, brakes +15000)

The most urgent incoming task gets the shortest delay that's safe, then the next, and so on. That
doesn't always give the shortest bound, as the last two rows show.

It exits with 0 if every change is safe, 1 if any isn't, and 2 if the input can't be used.

## Describing a controller

    task pump  priority 3  period 10  cost 4
    task brake priority 2  period 10  cost 4  max_delay 12
    task guard priority 1  period 20  cost 6  deadline 10  # This is a comment.
    mode run   pump guard
    mode stop  brake guard
    change run stop

- Times are whole ticks of any one unit, up to 10^12. The job with the largest priority runs.
- `deadline` is the period unless it's given, and cost ≤ deadline ≤ period.
- `max_delay` is the longest that a change may hold back the task's first release.
- Declare a name before you use it. With no `change` lines, every change between modes is planned.

The controller has one processor with fixed priorities and preemption, and its tasks share no locks.
At a request, outgoing tasks stop releasing jobs, jobs already released run to their end, and shared
tasks carry on as they were.

The example takes milliseconds, and three modes of 300 tasks take seconds. The time grows with the
number of jobs in a busy period, so periods that are many orders of magnitude apart are slow.

## What's proved, and what's tested

**Proved,** for every request time, every phasing of the old tasks, and any costs up to the declared
ones:
- With a safe plan's delays, no job misses its deadline, and the change is over within its bound.
  This is proved of a mathematical model of the scheduler (src/guarantees.stet), for one change from
  an undisturbed old mode. It rests on the analysis, which is proved to cover every request time.
- A safe plan has every task of both modes in its right role, and no delay in it is over its limit.
- In the simulated kernel, a request doesn't touch a shared task's release times, or any job that
  has been released.

**Checked on every run.** If one of these fails, the program panics and prints no table.
- The searches only propose the delays and the bound, which then have to pass the analysis.
- No simulated run of a safe change misses a deadline or exceeds the bound.
- The kernel releases each job at its exact time.

**Only tested,** mostly against a plain tick-by-tick scheduler on generated task sets:
- The kernel makes every release and finishes every job, just as that scheduler does.
- If priorities are distinct, no delay can be a tick shorter, and a change is called unsafe only if
  the task that's named can really miss its deadline.
- Changes that follow each other as soon as their bounds allow miss no deadline.
- Reading the description, printing the table, and the exit codes.
