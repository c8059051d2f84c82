# Made-up changes in millimeters, for 4 rows by 6 columns. One step is 27.733 mm.

grid 2026-01-05 2026-02-22
 -10.6 -11.5 -12.1 -11.5 -10.7  -9.7
  -8.6  -9.5 -10.3  -9.9  -8.9  -8.3
  -7.7  -8.5  -9.2  -7.9  -7.1  -6.4
  -5.7  -6.9  -7.7  -6.6  -5.7  -4.8

grid 2026-01-05 2026-04-11  # Six cells are a step too high.
 -20.5 -22.7 -23.9 -22.3 -20.8 -19.5
 -17.8   8.0   7.1   8.6 -17.8 -16.4
 -14.5  11.4  10.0  11.6 -14.8 -13.3
   nan -13.5 -15.3 -13.6 -11.5 -10.6

grid 2026-01-05 2026-05-29
 -31.6 -33.5 -36.2 -33.6 -31.2 -28.9
 -26.3 -29.3 -31.6 -29.3 -26.6 -24.5
 -22.3 -24.4 -27.1 -24.6 -21.9 -20.1
   nan -20.3 -22.3 -20.0 -17.9 -15.4

grid 2026-02-22 2026-04-11
 -10.7 -11.2 -12.4 -11.0 -10.1  -9.2
  -8.7  -9.3 -10.9  -9.9  -8.5  -7.9
  -7.5  -7.8  -8.9  -7.9  -7.6  -6.8
   nan  -7.0  -7.6  -6.3  -6.0  -5.5

grid 2026-02-22 2026-05-29
 -21.2 -22.7 -23.8 -22.5 -21.0 -19.5
 -17.4 -19.5 -21.2 -19.8 -18.2 -16.5
 -14.7 -16.7 -18.4 -16.4 -15.0 -12.8
   nan -13.4 -14.8 -13.5 -11.4 -10.2

grid 2026-04-11 2026-05-29
 -10.6 -11.3 -12.4 -11.3 -10.6  -9.3
  -8.6  -9.7 -10.9  -9.9  -9.1  -8.3
  -7.6  -7.9  -9.3  -8.6  -7.1  -6.5
  -5.5  -6.8  -7.2  -6.6  -5.7  -4.9

grid 2026-04-11 2026-07-16
 -20.8 -22.7 -24.2 -22.1 -20.5 -18.9
 -17.9 -19.3 -20.8 -19.3 -17.5 -16.2
 -14.7 -16.3 -18.2 -16.1 -14.4 -13.5
 -11.4 -13.0 -14.9 -13.8 -11.5 -10.5

grid 2026-05-29 2026-07-16  # Two cells are a step too low, but only one loop shows it.
 -10.0 -11.1 -12.4 -11.5 -38.0 -37.3
  -8.7  -9.4 -10.7 -10.1  -8.6  -8.5
  -7.1  -8.5  -8.8  -8.0  -7.1  -6.6
  -5.6  -6.9  -7.4  -6.8  -5.6  -4.9
