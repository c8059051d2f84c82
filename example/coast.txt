grid 2026-01-05 2026-02-22
   5.0   1.1  -3.0
   3.1  -1.0  -7.2
grid 2026-01-05 2026-04-11
 -12.0   8.1   0.2
 -16.1 -23.9 -36.0
grid 2026-01-05 2026-05-29
   9.0  -3.1 -14.9
   3.0  -9.2 -27.1
grid 2026-02-22 2026-04-11
  -3.0  -6.9 -11.1
  -5.0  -9.1   nan
grid 2026-02-22 2026-05-29
  20.0  11.9   4.1
  16.1   8.0  -4.0
grid 2026-04-11 2026-05-29
  -7.0 -11.0 -15.2
  -8.9 -13.1 -19.0
