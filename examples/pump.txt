task pump  priority 3  period 10  cost 4
task brake priority 2  period 10  cost 4
task guard priority 1  period 10  cost 6
mode run   pump guard
mode stop  brake guard
change run stop
