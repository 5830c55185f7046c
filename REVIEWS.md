# Reviews

## 2027-01-07, at 6936526
One bug: a trip can take minutes to plan. I found no wrong answer and no panic.

### What I tried
- 28,000 small random controllers, with ties, limits, timers and trips. A separate tick-by-tick
  scheduler ran each of their 101,000 safe rows 60 times, with no miss and no exceeded bound. Every
  delay was a multiple of the step and within its limit. With distinct priorities and no trip, each
  of 3,000 delays missed a deadline when it was a step shorter.
- 52,000 controllers with times near 10^12, 12,000 whose loads come in tenths and may fill the
  processor exactly, and 2,200 with periods from 0.5 ms to an hour. Three of the last took over 15 s.
- Odd `timer` lines and options, CR LF, lone CRs, a byte order mark, Latin-1, UTF-16, a file that's
  doubled or cut short, links, pipes and a full disk.

### Bug: four tasks with a trip take four minutes
Times are in microseconds, so this has two fast tasks and two hourly ones:

    task brake  priority 4 period 1000       cost 700
    task gov    priority 3 period 2000       cost 200
    task log    priority 1 period 3600000000 cost 720000000
    task report priority 0 period 3600000000 cost 1080000000 max_delay 0
    mode stop brake log
    mode run  gov log report
    trip stop

**The right answer** is the table within seconds. README.md says that three modes of 30 tasks take
seconds with a trip. Its exception, which the owner accepted, is for modes that load the processor
alike, and gives about half a minute for 30 tasks that fill it. These modes have two and three tasks,
and load it to 90% and 60%. README.md also says that time grows with the jobs in a busy period, but
that fifty million take a few seconds, and a busy period here has under five million.

**The program** printed nothing for 244 s with `--runs 1`, and then a table of three safe rows.
Without the `trip` line it takes 0.3 s.

This one came from the random controllers. Its modes' loads are 60%, 63% and 90%. It took 9 minutes
with no options, and takes under a second with `--runs 1` and no `trip` line:

    task t0 priority 3 period 50000 cost 1377
    task t1 priority 0 period 3600000000 cost 910240518 max_delay 0
    task t2 priority 1 period 3600000000 cost 496729948
    task t3 priority 2 period 60000000 cost 11915022
    task t4 priority 4 period 5000 cost 1527
    task t5 priority 8 period 500 cost 113
    task t6 priority 6 period 2000 cost 78
    task t7 priority 5 period 5000 cost 573
    task t8 priority 7 period 1000 cost 10 max_delay 1000
    mode a t0 t1 t3 t7 t8
    mode b t1 t2 t3 t6
    mode c t1 t4 t7 t5
    trip c

### For the owner to decide
These follow README.md, but could hurt a user. The first two start with these lines:

    task p priority 2 period 10 cost 6
    task q priority 1 period 10 cost 6
    mode a p
    mode b q

1. **A mode that no change mentions is never checked.** Add `mode c p q` and `change a b`. The exit
   code is 0, and nothing says that c, which needs 120% of the processor, was left out.
2. **A name such as `unit #2` loses its tasks to a comment.** Add `mode unit #2 p q`. That's an empty
   mode named `unit`, so all six rows are safe and the exit code is 0. As `unit2` it's UNSAFE.
3. **A file that's cut short may still be accepted.** The turbine with `timer 1000` cut to `timer 10`
   gets `metering +12250` if it has a trip, which the real timer can't count. The table doesn't say
   which step it used.
4. **A trip that restarts a task can be UNSAFE with `no miss`,** though all priorities differ, since
   the task ties with itself. The owner asked for that rule. It refuses this trip:

       task t0 priority 0 period 20 cost 8 max_delay 0
       task t1 priority 1 period 10 cost 6
       task t2 priority 2 period 10 cost 3 max_delay 0
       mode a t0 t2
       mode b t1 t2
       mode c t0
       change a b
       trip c

### Where the claims say less than README.md did
In a scratch copy I made these three slips together, and all 162 claims were still proved. I didn't
run the tests on them. README.md now says where each proof stops.
- A trip row gets one simulated run, whatever `--runs` says.
- The simulation of a safe row uses half of each printed delay.
- The line under the table always names the most urgent task, and not the offending one.

## 2027-01-07, at 8ae3ed0
Two more bugs about speed, and neither needs a trip. I found no wrong answer and no panic. The code
hasn't changed since the review above, so its bug is still open.

### What I tried
- 23,000 small controllers with ties, limits, timers and trips, against a brute-force planner of my
  own. All 230,000 rows agreed in order, verdict, delays, bound and reason. 77,000 were trip rows.
- A tick-by-tick controller that took its delays from those printed tables, for 26 million changes
  and trips in series. Requests came right at the bound, and trips early and late. No deadline was
  missed and no bound exceeded.
- 57,000 more against the build from before timers, and those with no trip against the build from
  before trips too. The output was the same, with `timer 1` and without. With distinct priorities
  and no restarted task, each of 39,000 unsafe rows showed `missed`.
- For time: 1,500 changes with no trip and periods from 0.1 ms to a day, and 480 controllers that
  were large or whose modes load the processor alike. 200 modes with a trip took 21 s for 79,000
  rows, and gave the same table on one core as on four.
- Keywords as names, wide and right-to-left names, odd ways to write a number, and odd file names.

### Bug: three modes of 300 tasks take four minutes if they're nearly full
This Python prints the description. Times are in nanoseconds, periods run from 1 ms to 1 s, the
shorter period is the more urgent, and each mode's load is just under 100%:

    periods = [1, 2, 5, 10, 20, 50, 100, 200, 1000]
    for m in "sabc":
        for i in range(30 if m == "s" else 270):
            p = periods[(i + ord(m)) % 9] * 10**6
            print(f"task {m}{i} priority {10**9 - p} period {p} cost {p // 300}")
    for m in "abc":
        print("mode", m, *[f"s{i}" for i in range(30)], *[f"{m}{i}" for i in range(270)])

**The right answer** is the table within seconds. README.md says that "three modes of 300 tasks take
seconds". A busy period here has only about 100,000 jobs.

**The program** took 251 s on four cores, or 12 minutes of processor time, to print six safe rows.
The time climbs with the load: 16 s at 90% (`p // 333`), 69 s at 95% (`p // 316`), and at 99%
(`p // 303`) I stopped it after 170 s. A random controller of that size, with loads of 93%, 94% and
100%, took 95 s.

### Bug: three tasks take three minutes if the slow one has nothing to spare
Times are in microseconds, so one fast loop replaces another above an hourly task:

    task start priority 3 period 250        cost 225
    task gov   priority 2 period 500        cost 450
    task log   priority 1 period 3600000000 cost 360000000
    mode a gov log
    mode b start log
    change a b

**The right answer** is the one row within seconds. README.md allows for a slow task with nothing to
spare only if there's a trip, and then gives about half a minute. It does say that time grows with
the jobs in a busy period, but the only figure it gives is a few seconds to simulate fifty million.
A busy period here has under fifteen million.

**The program** printed nothing for 191 s, and then `safe` with `start +500`. With `--runs 1` it took
198 s, and with `timer 1000` 120 s. The case is narrow: if log's cost is 1,000 less it takes 102 s,
but if it's 100,000 less, under 2 s. A tight deadline does it too, at 95% load: with
`cost 180000000 deadline 1800000000` it takes 37 s. The build from before trips was slower still.

### For the owner to decide
These follow README.md and NOTES.md, but could hurt a user.

1. **An unsafe trip's reason may name a task that isn't the obstacle.** This gives `t1 may miss its
   deadline of 10 with the longest delays allowed (t1 +0)`. But that's judged with the change's
   `t2 +2`, and t2 may wait as long as it likes. With `t2 +5`, t1 is on time. The task that no delays
   can save is t3, which isn't mentioned, and without t3 the trip is safe.

       task t1 priority 2 period 15 cost 5 deadline 10 max_delay 0
       task t2 priority 3 period 5  cost 2
       task t3 priority 1 period 12 cost 3
       mode a t1 t3
       mode b t2
       mode c t1
       change a b
       trip c

2. **A name that ends in `#` loses its tasks too,** as `unit #2` does above. With that review's p and
   q, `mode C# p q` is an empty mode named `C`, and the exit code is 0.
