Rows, as of 2026-08-22 07:30
row  length_m  finished_m  partly_m  untouched_m
1         120         120         0            0
2         120          89        31            0
3         120         120         0            0
4         120           0       120            0
5         120           0         0          120
In all: 329 m finished, 151 m partly harvested, 120 m untouched.

Drying times, from shake to pickup or so far
row  from_m  to_m  shaken            swept             picked_up         least_days  most_days  note
1         0   120  2026-08-10 07:00  2026-08-18 09:01  2026-08-20 13:01        10.2       10.2
2         0    49  2026-08-10 07:04  2026-08-18 09:03  2026-08-20 13:03        10.2       10.2
2        49    80  2026-08-10 07:03                                            12.0       12.0
2        80   120  2026-08-10 07:03  2026-08-18 09:02  2026-08-20 13:02        10.2       10.2
3         0   120  2026-08-10 07:05  2026-08-18 09:05  2026-08-20 13:06        10.2       10.2
4         0   120  2026-08-10 07:08  2026-08-18 09:07                          12.0       12.0

Skipped stretches
row  from_m  to_m  length_m  missed  sign                     note
2        49    80        31  sweep   a later step went ahead
4         0   120       120  pickup  the step has moved on
5         0   120       120  shake   the step has moved on

Nuts that lay out in rain
row  from_m  to_m  first_rain        rain_hours  rain_mm  picked_up  note
2        49    80  2026-08-22 03:00         4.5      6.5
4         0   120  2026-08-22 03:00         4.5      6.5

Doubtful passes, counted in the likelier row
None.

Machines
machine  step    fixes  strays  gaps  passes  minutes_on_outside_passes
S1       shake     166       1     0       4                          0
W1       sweep     118       0     0       4                          0
P1       pickup     94       0     0       3                          0
