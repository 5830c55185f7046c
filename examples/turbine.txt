# A hydropower unit's controller. Times are in microseconds, and the larger priority runs first.

# Protection and supervision, which never stop
task overspeed     priority 90  period   2000  cost   200  deadline 500
task gate_servo    priority 80  period   5000  cost   750
task bearings      priority 40  period  25000  cost  3000  deadline 20000
task telemetry     priority 10  period 100000  cost  6000

# Starting
task run_up        priority 70  period  10000  cost  2000
task synchronizer  priority 60  period  20000  cost  4000
task lift_pump     priority 30  period  50000  cost  4000

# Generating
task excitation    priority 75  period   5000  cost   800
task governor      priority 70  period  10000  cost  2200
task metering      priority 20  period  50000  cost  5000

# Shutting down. The gates have to start closing at once.
task gate_closure  priority 78  period  10000  cost  1500  max_delay 0
task brakes        priority 50  period  20000  cost  5000

mode starting       overspeed gate_servo bearings telemetry run_up synchronizer lift_pump
mode generating     overspeed gate_servo bearings telemetry excitation governor metering
mode shutting_down  overspeed gate_servo bearings telemetry gate_closure brakes lift_pump

change starting      generating
change starting      shutting_down
change generating    shutting_down
change shutting_down starting
