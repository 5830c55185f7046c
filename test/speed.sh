#!/bin/sh
# Runs the built program, $PROGRAM, on controllers that are hard to plan. Each has to take seconds.
set -eu

# Plans a controller whose rows are all safe, and saves its table in the file out.
plan_within() {
  code=0
  timeout "$1" "$PROGRAM" "$2" --runs 1 > out || code=$?
  if [ "$code" != 0 ]; then
    echo "$2: got exit code $code, which is 124 if it took over $1 s. It begins:"
    head -n 20 "$2"
    exit 1
  fi
}

# One fast loop replaces another, above an hourly task that has nothing to spare.
cat > replaced <<'END'
task start priority 3 period 250        cost 225
task gov   priority 2 period 500        cost 450
task log   priority 1 period 3600000000 cost 360000000
mode a gov log
mode b start log
change a b
END
plan_within 10 replaced
diff - out <<'END'
change  verdict       bound   simulated  release delays
a -> b  safe     3600000000  3600000000  start +500
END

# A trip starts the fast task that the change has stopped, above two hourly tasks.
cat > restarted <<'END'
task brake  priority 4 period 1000       cost 700
task gov    priority 3 period 2000       cost 200
task log    priority 1 period 3600000000 cost 720000000
task report priority 0 period 3600000000 cost 1080000000 max_delay 0
mode stop brake log
mode run  gov log report
trip stop
END
plan_within 10 restarted
diff - out <<'END'
change               verdict       bound   simulated  release delays
stop -> run          safe     2000001200  2000001200  gov +0, report +0
run -> stop          safe     3599999800  3599999800  brake +1028571800
stop -> run -> stop  safe     3599999800  3599999800  brake +1028572800
END

# The same, with nine tasks in three modes.
cat > nine <<'END'
task t0 priority 3 period 50000      cost 1377
task t1 priority 0 period 3600000000 cost 910240518 max_delay 0
task t2 priority 1 period 3600000000 cost 496729948
task t3 priority 2 period 60000000   cost 11915022
task t4 priority 4 period 5000       cost 1527
task t5 priority 8 period 500        cost 113
task t6 priority 6 period 2000       cost 78
task t7 priority 5 period 5000       cost 573
task t8 priority 7 period 1000       cost 10 max_delay 1000
mode a t0 t1 t3 t7 t8
mode b t1 t2 t3 t6
mode c t1 t4 t7 t5
trip c
END
plan_within 10 nine
