#!/bin/sh
# Runs the built program, $PROGRAM, on the README's examples and on inputs at the limits.
# Controllers that are hard to plan are in speed.sh.
set -eu
project=$(dirname "$0")/..

# Runs the program, saves what it prints in the files out and err, and checks its exit code.
# If it hangs, that's 124.
expect_exit() {
  expected_code=$1
  shift
  code=0
  timeout 120 "$PROGRAM" "$@" > out 2> err || code=$?
  if [ "$code" != "$expected_code" ]; then
    echo "$*: expected exit code $expected_code, but got $code: $(cat err)"
    exit 1
  fi
}

# --- The README's first example ---

expect_exit 0 "$project/examples/pump.txt"
diff - out <<'END'
change       verdict  bound  simulated  release delays
run -> stop  safe        14         14  brake +10
END
expect_exit 1 "$project/examples/pump.txt" --max-delay 9
diff - out <<'END'
change       verdict  bound  simulated  release delays
run -> stop  UNSAFE       -     missed  -

run -> stop: guard may miss its deadline of 10 with the longest delays allowed (brake +9)
END

# --- The README's turbine ---

expect_exit 0 "$project/examples/turbine.txt"
diff - out <<'END'
change                       verdict  bound  simulated  release delays
starting -> generating       safe     98800      98800  excitation +0, governor +9400, metering +13750
starting -> shutting_down    safe     74850      74850  gate_closure +0, brakes +16800
generating -> shutting_down  safe     99000      99000  gate_closure +0, brakes +0, lift_pump +40000
shutting_down -> starting    safe     89000      89000  run_up +0, synchronizer +18500
END

# Without its delays, each of those changes misses a deadline in the kernel.
expect_exit 1 "$project/examples/turbine.txt" --max-delay 0
[ "$(grep -c 'UNSAFE .* missed' out)" = 4 ]

# With a trip.
(cat "$project/examples/turbine.txt"; echo trip shutting_down) > tripped
expect_exit 0 tripped
diff - out <<'END'
change                                      verdict  bound  simulated  release delays
starting -> generating                      safe     94650      94650  excitation +0, governor +17000, metering +12250
starting -> shutting_down                   safe     74850      74850  gate_closure +0, brakes +16800
generating -> shutting_down                 safe     99000      99000  gate_closure +0, brakes +0, lift_pump +40000
shutting_down -> starting                   safe     89000      89000  run_up +0, synchronizer +18500
starting -> generating -> shutting_down     safe     96600      96600  gate_closure +0, brakes +17600, lift_pump +37600
shutting_down -> starting -> shutting_down  safe     93150      93150  gate_closure +0, brakes +19500
END

# With a timer, and then with a trip too.
(cat "$project/examples/turbine.txt"; echo timer 1000) > timed
expect_exit 0 timed
diff - out <<'END'
change                       verdict  bound  simulated  release delays
starting -> generating       safe     98800      98800  excitation +0, governor +10000, metering +10000
starting -> shutting_down    safe     74850      74850  gate_closure +0, brakes +17000
generating -> shutting_down  safe     99000      99000  gate_closure +0, brakes +0, lift_pump +40000
shutting_down -> starting    safe     89000      89000  run_up +0, synchronizer +19000
END
(cat timed; echo trip shutting_down) > timed_trip
expect_exit 0 timed_trip
diff - out <<'END'
change                                      verdict  bound  simulated  release delays
starting -> generating                      safe     94650      94650  excitation +0, governor +17000, metering +13000
starting -> shutting_down                   safe     74850      74850  gate_closure +0, brakes +17000
generating -> shutting_down                 safe     99000      99000  gate_closure +0, brakes +0, lift_pump +40000
shutting_down -> starting                   safe     89000      89000  run_up +0, synchronizer +19000
starting -> generating -> shutting_down     safe     96600      96600  gate_closure +0, brakes +18000, lift_pump +38000
shutting_down -> starting -> shutting_down  safe     93150      93150  gate_closure +0, brakes +20000
END

# --- A file that isn't there ---

expect_exit 2 missing
grep -q 'no such file or folder' err

# --- The largest times ---

# These modes leave the processor no time to spare.
cat > largest <<'END'
task old  priority 1000000000000 period 1000000000000 cost 400000000000
task new  priority 2             period 1000000000000 cost 400000000000
task both priority 0             period 1000000000000 cost 600000000000
mode a old both
mode b new both
change a b
END
expect_exit 0 largest
grep -q 'safe  *1400000000000  *1400000000000  new +1000000000000$' out

# With a trip.
(cat largest; echo task end priority 1 period 1000000000000 cost 400000000000
  echo mode c end both; echo trip c) > largest_trip
expect_exit 0 largest_trip
grep -q '^a -> b -> c  *safe  *1400000000000  *1400000000000  end +1000000000000$' out

# With the largest step too.
(cat largest_trip; echo timer 1000000000000) > largest_timer
expect_exit 0 largest_timer
grep -q '^a -> b -> c  *safe  *1400000000000  *1400000000000  end +1000000000000$' out

# --- Simulations that are cut off ---

# One run of this safe change would have nearly a trillion jobs.
cat > endless <<'END'
task fast priority 2 period 2             cost 1
task log  priority 1 period 1000000000000 cost 400000000000
mode a fast log
mode b fast
change a b
END
expect_exit 0 endless
diff - out <<'END'
change  verdict         bound  simulated  release delays
a -> b  safe     800000000000    cut off  none

a -> b: the simulation was cut off; --runs 100 runs it in full
END

# A trip's runs are cut off as a change's are.
(cat endless; echo mode c fast; echo trip c) > endless_trip
expect_exit 0 endless_trip
grep -q '^a -> b -> c  *safe  *800000000000  *cut off  none$' out
[ "$(tail -n 1 out)" = 'a -> b -> c: the simulation was cut off; --runs 100 runs it in full' ]

# Each run of this one has millions, so only the first few finish, unless they're asked for.
cat > long <<'END'
task alarm priority 3 period 1000        cost 100
task fast  priority 2 period 1000        cost 300
task log   priority 1 period 86400000000 cost 360000000
mode a fast log
mode b fast log alarm
change a b
END
expect_exit 0 long
diff - out <<'END'
change  verdict      bound  simulated  release delays
a -> b  safe     600000000  600000000  alarm +0

a -> b: the simulation was cut off; --runs 100 runs it in full
END
expect_exit 0 long --runs 2
diff - out <<'END'
change  verdict      bound  simulated  release delays
a -> b  safe     600000000  600000000  alarm +0
END

# The limit is exact, and each change has its own. The 100 runs of `off -> all` have fifty million
# jobs among them. So has the first run of `off -> one`, and that of `off -> none` has one more. The
# lines under the table are in its order, and being cut off doesn't hide an unsafe change.
cat > limit <<'END'
task fast  priority 2 period 2             cost 1
task short priority 1 period 1000000000000 cost 249999
task once  priority 1 period 1000000000000 cost 24999999
task twice priority 1 period 75000000      cost 24999999
task hog   priority 1 period 10            cost 6
mode off
mode all  fast short
mode one  fast once
mode none fast twice
mode full fast hog
change off one
change off all
change off full
change off none
END
expect_exit 1 limit
diff - out <<'END'
change       verdict     bound  simulated  release delays
off -> one   safe     49999998   49999998  fast +0, once +0
off -> all   safe       499998     499998  fast +0, short +0
off -> full  UNSAFE          -     missed  -
off -> none  safe     49999998    cut off  fast +0, twice +0

off -> one: the simulation was cut off; --runs 100 runs it in full
off -> full: hog may miss its deadline of 10 in full, even with no change
off -> none: the simulation was cut off; --runs 100 runs it in full
END

# Runs that are asked for have no limit.
expect_exit 1 limit --runs 1
grep -q '^off -> none  *safe  *49999998  *49999998 ' out
[ "$(grep -c 'cut off' out)" = 0 ]

# A replay's limit is exact too. There are ten million jobs before `near` is due, and one more before
# `far` is.
cat > replays <<'END'
task fast priority 2 period 10        cost 5
task near priority 1 period 99999990  cost 50000001
task far  priority 1 period 100000000 cost 50000001
mode off
mode a fast near
mode b fast far
change a off
change b off
END
expect_exit 1 replays
grep -q '^a -> off  *UNSAFE  *-  *missed ' out
grep -q '^b -> off  *UNSAFE  *-  *cut off ' out
