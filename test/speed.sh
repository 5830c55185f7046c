#!/bin/sh
# Runs the built program, $PROGRAM, on controllers that are hard to plan. Each has to take seconds.
set -eu

# plan_within SECONDS FILE [OPTION...] plans a controller whose rows are all safe, and saves its
# table in FILE.out.
plan_within() {
  seconds=$1
  shift
  code=0
  timeout "$seconds" "$PROGRAM" "$@" > "$1.out" || code=$?
  if [ "$code" != 0 ]; then
    echo "$1: got exit code $code, which is 124 if it took over $seconds s. It begins:"
    head -n 20 "$1"
    exit 1
  fi
}

# This awk function returns a number below n. Each awk has its own rand, and this gives the same
# draws on all of them.
below='function below(n) { seed = (seed * 75 + 74) % 65537; return seed % n }'

# This one declares `count` fast loops that share a load in fiftieths, and returns their names.
fast_tasks='
function fast_tasks(mode, count, load,    share, period, name, names) {
  for (; count > 0; count--) {
    share = count == 1 ? load : 1 + below(load - count + 1); load -= share
    period = 250 * 2 ^ below(4); name = "fast" mode "_" count; names = names " " name
    print "task", name, "priority", 10000 - period, "period", period, "cost", period / 50 * share
  }
  return names
}'

# --- Fast loops above slow tasks that have nothing to spare ---

# One fast loop replaces another, above an hourly task that has nothing to spare.
cat > replaced <<'END'
task start priority 3 period 250        cost 225
task gov   priority 2 period 500        cost 450
task log   priority 1 period 3600000000 cost 360000000
mode a gov log
mode b start log
change a b
END
plan_within 10 replaced --runs 1
diff - replaced.out <<'END'
change  verdict       bound   simulated  release delays
a -> b  safe     3600000000  3600000000  start +500
END

# A trip starts the fast task that the change has stopped, above two hourly tasks.
cat > restarted <<'END'
task brake  priority 4 period 1000       cost 700
task gov    priority 3 period 2000       cost 200
task log    priority 1 period 3600000000 cost 720000000
task report priority 0 period 3600000000 cost 1080000000 max_delay 0
mode stop brake log
mode run  gov log report
trip stop
END
plan_within 10 restarted --runs 1
diff - restarted.out <<'END'
change               verdict       bound   simulated  release delays
stop -> run          safe     2000001200  2000001200  gov +0, report +0
run -> stop          safe     3599999800  3599999800  brake +1028571800
stop -> run -> stop  safe     3599999800  3599999800  brake +1028572800
END

# The same, with nine tasks in three modes.
cat > nine <<'END'
task t0 priority 3 period 50000      cost 1377
task t1 priority 0 period 3600000000 cost 910240518 max_delay 0
task t2 priority 1 period 3600000000 cost 496729948
task t3 priority 2 period 60000000   cost 11915022
task t4 priority 4 period 5000       cost 1527
task t5 priority 8 period 500        cost 113
task t6 priority 6 period 2000       cost 78
task t7 priority 5 period 5000       cost 573
task t8 priority 7 period 1000       cost 10 max_delay 1000
mode a t0 t1 t3 t7 t8
mode b t1 t2 t3 t6
mode c t1 t4 t7 t5
trip c
END
plan_within 10 nine --runs 1
diff - nine.out <<'END'
change       verdict       bound   simulated  release delays
a -> b       safe     1848426800  1848426800  t6 +0, t2 +0
a -> c       safe     2604964204  2604964204  t5 +0, t4 +0
b -> a       safe     2179402254  2179402254  t8 +0, t7 +0, t0 +0
b -> c       safe     3599999186  3599999186  t5 +0, t7 +0, t4 +473104186
c -> a       safe     1410849405  1410849405  t8 +0, t0 +0, t3 +0
c -> b       safe     1848427053  1848427053  t6 +0, t3 +0, t2 +0
a -> b -> c  safe     3599999732  3599999732  t5 +0, t7 +0, t4 +473109732
b -> a -> c  safe     3599998933  3599998933  t5 +0, t4 +473108933
c -> a -> c  safe     2604968961  2604968961  t5 +0, t4 +0
c -> b -> c  safe     3599999985  3599999985  t5 +0, t7 +0, t4 +473109985
END

# Draws more of these. Each mode has a few fast loops, and often they load the processor just as
# another mode's do. Hourly tasks take all of the time that's left.
for seed in $(seq 30); do
  awk -v seed="$seed" "$below$fast_tasks"'
  BEGIN {
    hour = 3600000000; most = 25 + below(21)  # Loads are in fiftieths.
    printf "task log priority %d period %.0f cost %.0f\n", below(3), hour, hour / 50 * (50 - most)
    for (mode = 0; mode < 3; mode++) {
      load = below(3) ? most : 3 + below(most - 3); names = ""
      if (load < most) {
        printf "task slow%d priority 1 period %.0f cost %.0f\n", mode, hour, hour / 50 * (most - load)
        names = " slow" mode
      }
      names = names fast_tasks(mode, 1 + below(3), load)
      print "mode m" mode " log" names
    }
    print "change m0 m1"
    if (below(4)) print "trip m" 2 * below(2)
    if (!below(4)) print "timer 1000"
  }' > "drawn$seed"
done

# Their one run takes seconds on one core, so they go two at a time.
(for seed in $(seq 1 2 30); do plan_within 30 "drawn$seed" --runs 1; done) & odd=$!
(for seed in $(seq 2 2 30); do plan_within 30 "drawn$seed" --runs 1; done) || { wait; exit 1; }
wait "$odd"

# Three modes of 30 tasks with a trip. Their fast tasks load the processor equally, and the slow one
# has little to spare, so thousands of request and trip times come close to making it late.
awk 'BEGIN {
  print "task log priority 0 period 200000000 deadline 81000000 cost 30000000"
  for (mode = 0; mode < 3; mode++) {
    names = ""
    for (i = 0; i < 29; i++) {
      period = 1000000 + (3 * i + mode) * 103457
      printf "task m%d_%d priority %d period %d cost %d\n", mode, i, 1e8 - period, period, period * 0.6 / 29
      names = names " m" mode "_" i
    }
    print "mode m" mode " log" names
  }
  print "trip m2"
}' > close
plan_within 30 close
[ "$(grep -c -e '-> m. -> m2  *safe .*+[1-9]' close.out)" = 4 ]

# --- A trip out of a mode that fast loops fill ---

# Fast tasks fill mode b exactly, so a leftover job of the hourly task waits there until the trip.
cat > starved <<'END'
task gov   priority 6 period 500        cost 300
task pump  priority 5 period 500        cost 250
task guard priority 4 period 500        cost 100
task valve priority 3 period 1000       cost 200
task log   priority 0 period 3600000000 cost 66094 deadline 3031488704
mode a pump log guard
mode b valve gov guard
mode c valve gov log
trip c
END
plan_within 10 starved --runs 1

# Draws more of these. Fast loops fill one mode exactly, and the others have hourly tasks whose jobs
# are short.
for seed in $(seq 20); do
  awk -v seed="$seed" "$below$fast_tasks"'
  BEGIN {
    print "task log priority 0 period 3600000000 cost", 1 + below(100) * 10 ^ below(5)
    for (mode = 0; mode < 3; mode++) {
      load = mode == 1 ? 50 : 3 + below(43); names = mode == 1 || (mode && below(2)) ? "" : " log"
      names = names fast_tasks(mode, 2 + below(2), load)
      print "mode m" mode names
    }
    print "change m0 m1"; print "trip m" 2 * below(2)
  }' > "starved$seed"
  plan_within 10 "starved$seed" --runs 1
done

# --- Modes of 300 tasks ---

# Three modes of 300 tasks each, with periods from 1 ms to 1 s, in nanoseconds. In the first mode,
# the tasks that aren't shared are all slow, so they leave a lot of work behind.
awk 'function group(prefix, count, load, shortest,    i, period, names) {
  for (i = 0; i < count; i++) {
    period = int(shortest * exp(log(1e9 / shortest) * (i + 0.5) / count))
    printf "task %s%d priority %d period %d cost %d\n", prefix, i, 1e9 - period, period, period * load / count
    names = names " " prefix i
  }
  return names
}
BEGIN {
  both = group("s", 100, 0.15, 1e6)
  a = group("a", 200, 0.6, 1e8); b = group("b", 200, 0.6, 1e6); c = group("c", 200, 0.6, 1e7)
  print "mode a" both a; print "mode b" both b; print "mode c" both c
}' > many
plan_within 30 many
[ "$(grep -c ' safe ' many.out)" = 6 ]
grep -q '+[1-9]' many.out

# Three modes of 300 tasks that are just under 100% load, with periods from 1 ms to 1 s.
awk 'BEGIN {
  split("1 2 5 10 20 50 100 200 1000", periods); split("s a b c", groups); split("7 7 8 0", offsets)
  for (group = 1; group <= 4; group++) {
    for (i = 0; i < (group == 1 ? 30 : 270); i++) {
      period = periods[1 + (i + offsets[group]) % 9] * 1e6; name = groups[group] i
      printf "task %s priority %d period %d cost %d\n", name, 1e9 - period, period, period / 300
      names[group] = names[group] " " name
    }
    if (group > 1) print "mode " groups[group] names[1] names[group]
  }
  print "change a b"
}' > full
plan_within 10 full --runs 1

# The eight most urgent incoming tasks start at once, and each other waits for nearly its period.
awk '$1 == "task" && $2 ~ /^b/ { print $6, $2 }' full | sort -s -n -k 1,1 | awk '
  BEGIN { print "change  verdict       bound   simulated  release delays" }
  { delays = delays (NR > 1 ? ", " : "") $2 " +" (NR > 8 ? $1 - 2944 : 0) }
  END { print "a -> b  safe     1999967448  1973678184  " delays }' | diff - full.out

# Draws more changes between full modes, with any costs. Tasks that have the same period may tie, or
# each have a priority of its own.
for seed in $(seq 4); do
  awk -v seed="$seed" "$below"'
  function group(prefix, count, load,    i, weight, total, period, priority, names) {
    for (i = 0; i < count; i++) total += weight[i] = 1 + below(100)
    for (i = 0; i < count; i++) {
      period = 1e6 * 2 ^ below(11); priority = 2e9 - period + (seed % 2 ? below(1e4) : 0)
      printf "task %s%d priority %d period %d cost %d\n", prefix, i, priority, period, period * load * weight[i] / total
      names = names " " prefix i
    }
    return names
  }
  BEGIN {
    shared = 1 + below(60); both = group("s", shared, shared / 300)
    a = group("a", 300 - shared, 1 - shared / 300); b = group("b", 300 - shared, 1 - shared / 300)
    print "mode a" both a; print "mode b" both b; print "change a b"
  }' > "full$seed"
  plan_within 6 "full$seed" --runs 1
done
