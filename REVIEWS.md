# Reviews

## 2027-01-07, at 6936526
One bug: a trip can take minutes to plan. I found no wrong answer and no panic.

### What I tried
- 28,000 small random controllers, with ties, limits, timers and trips. A separate tick-by-tick
  scheduler ran each of their 101,000 safe rows 60 times, with no miss and no exceeded bound. Every
  delay was a multiple of the step and within its limit. With distinct priorities and no trip, each
  of 3,000 delays missed a deadline when it was a step shorter.
- 52,000 controllers with times near 10^12, 12,000 whose loads come in tenths and may fill the
  processor exactly, and 2,200 with periods from 0.5 ms to an hour. Three of the last took over 15 s.
- Odd `timer` lines and options, CR LF, lone CRs, a byte order mark, Latin-1, UTF-16, a file that's
  doubled or cut short, links, pipes and a full disk.

### Bug: four tasks with a trip take four minutes
Times are in microseconds, so this has two fast tasks and two hourly ones:

    task brake  priority 4 period 1000       cost 700
    task gov    priority 3 period 2000       cost 200
    task log    priority 1 period 3600000000 cost 720000000
    task report priority 0 period 3600000000 cost 1080000000 max_delay 0
    mode stop brake log
    mode run  gov log report
    trip stop

**The right answer** is the table within seconds. README.md says that three modes of 30 tasks take
seconds with a trip. Its exception, which the owner accepted, is for modes that load the processor
alike, and gives about half a minute for 30 tasks that fill it. These modes have two and three tasks,
and load it to 90% and 60%. README.md also says that time grows with the jobs in a busy period, but
that fifty million take a few seconds, and a busy period here has under five million.

**The program** printed nothing for 244 s with `--runs 1`, and then a table of three safe rows.
Without the `trip` line it takes 0.3 s.

This one came from the random controllers. Its modes' loads are 60%, 63% and 90%. It took 9 minutes
with no options, and takes under a second with `--runs 1` and no `trip` line:

    task t0 priority 3 period 50000 cost 1377
    task t1 priority 0 period 3600000000 cost 910240518 max_delay 0
    task t2 priority 1 period 3600000000 cost 496729948
    task t3 priority 2 period 60000000 cost 11915022
    task t4 priority 4 period 5000 cost 1527
    task t5 priority 8 period 500 cost 113
    task t6 priority 6 period 2000 cost 78
    task t7 priority 5 period 5000 cost 573
    task t8 priority 7 period 1000 cost 10 max_delay 1000
    mode a t0 t1 t3 t7 t8
    mode b t1 t2 t3 t6
    mode c t1 t4 t7 t5
    trip c

### For the owner to decide
These follow README.md, but could hurt a user. The first two start with these lines:

    task p priority 2 period 10 cost 6
    task q priority 1 period 10 cost 6
    mode a p
    mode b q

1. **A mode that no change mentions is never checked.** Add `mode c p q` and `change a b`. The exit
   code is 0, and nothing says that c, which needs 120% of the processor, was left out.
2. **A name such as `unit #2` loses its tasks to a comment.** Add `mode unit #2 p q`. That's an empty
   mode named `unit`, so all six rows are safe and the exit code is 0. As `unit2` it's UNSAFE.
3. **A file that's cut short may still be accepted.** The turbine with `timer 1000` cut to `timer 10`
   gets `metering +12250` if it has a trip, which the real timer can't count. The table doesn't say
   which step it used.
4. **A trip that restarts a task can be UNSAFE with `no miss`,** though all priorities differ, since
   the task ties with itself. The owner asked for that rule. It refuses this trip:

       task t0 priority 0 period 20 cost 8 max_delay 0
       task t1 priority 1 period 10 cost 6
       task t2 priority 2 period 10 cost 3 max_delay 0
       mode a t0 t2
       mode b t1 t2
       mode c t0
       change a b
       trip c

### Where the claims say less than README.md did
In a scratch copy I made these three slips together, and all 162 claims were still proved. I didn't
run the tests on them. README.md now says where each proof stops.
- A trip row gets one simulated run, whatever `--runs` says.
- The simulation of a safe row uses half of each printed delay.
- The line under the table always names the most urgent task, and not the offending one.
