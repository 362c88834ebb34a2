Period: 2027-06-10 20:00 to 2027-06-12 21:15

Time              Mode      Openings    Lamp  Fridge  Freezer
2027-06-07 10:00  ordinary         6   120 s     3.1    -17.9
2027-06-07 22:00  ordinary        18   360 s     3.0    -18.0
2027-06-08 10:00  ordinary         6   120 s     3.1    -17.8
2027-06-08 22:00  ordinary        18   360 s     3.0    -18.0
2027-06-09 10:00  ordinary         6   120 s     3.1    -17.8
2027-06-09 22:00  ordinary        18   360 s     3.0    -18.0
2027-06-10 10:00  ordinary         6   120 s     3.1    -17.8
2027-06-10 22:00  period          18   340 s     3.1    -18.0
2027-06-11 10:00  period           6     0 s     3.2    -18.6
2027-06-11 22:00  period          18     0 s     3.1    -18.4
                  (a 20-minute outage)
2027-06-12 10:00  period           6     0 s     3.6    -18.2
2027-06-12 22:00  ordinary        18     0 s     3.5    -15.1
2027-06-13 10:00  ordinary         6   120 s     3.0    -18.0
2027-06-13 22:00  ordinary        18   360 s     3.0    -18.0

Learned: compressor 853 s and damper 670 s in an average half hour, heater 660 s twice a day.
In the period, 0 of 176700 writes differed between the homes.
