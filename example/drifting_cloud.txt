# A made-up night for two_stops.json, in which a gap in the low cloud drifts southeast.

glow
  0   0   0   0   0   0   0   0   0   0   0   0   0   0   0   0
  0   0   0   0   0   1   1   1   0   0   0   0   0   0   0   0
  0   0   0   0   3   9  13   9   3   0   0   0   0   0   0   0
  0   0   0   2  11  35  52  35  11   2   0   0   0   0   0   0
  0   0   1   3  20  65  97  65  20   3   0   0   0   0   0   0
  0   6  17   9  18  56  83  56  17   2   0   1   0   0   0   0
  1  17  45  18   8  22  32  22   7   1   5  13   5   0   0   0
  0   6  17   6   2   4   6   4   1   1  13  35  13   1   0   0
middle
  0   0   0   0   0   0   0   0   0   0   0   0   0   0   0   0
  0   0   0   0   0   0   0   0   0   0   0   0   0   0   0   0
  0   0   0   0   0   0   0   0   0   0   0   0   0   0   0   0
  0   0   0   0   0   0   0   0   0   0   0   0   0   0   0   0
  0   0   0   0   0   0   0   0   0   0   0   0   0   0   0   0
  0   0   0   0   0   0   0   0   0   0   0   0   0   0   0   0
  0   0   0   0   0   0   0   0   0   0   0   0   0   0   0   0
  0   0   0   0   0   0   0   0   0   0   0   0   0   0   0   0
high
  0   0   0   0   0   0   0   0   0   0   0   0   0   0   0   0
  0   0   0   0   0   0   0   0   0   0   0   0   0   0   0   0
  0   0   0   0   0   0   0   0   0   0   0   0   0   0   0   0
  0   0   0   0   0   0   0   0   0   0   0   0   0   0   0   0
  0   0   0   0   0   0   0   0   0   0   0   0   0   0   0   0
  0   0   0   0   0   0   0   0   0   0   0   0   0   0   0   0
  0   0   0   0   0   0   0   0   0   0   0   0   0   0   0   0
  0   0   0   0   0   0   0   0   0   0   0   0   0   0   0   0
aurora
 90  90  90  90  90  90  90  90  90  90  90  90  90  90  90  90
 90  90  90  90  90  90  90  90  90  90  90  90  90  90  90  90
 90  90  90  90  90  90  90  90  90  90  90  90  90  90  90  90
 90  90  90  90  90  90  90  90  90  90  90  90  90  90  90  90
 90  90  90  90  90  90  90  90  90  90  90  90  90  90  90  90
 90  90  90  90  90  90  90  90  90  90  90  90  90  90  90  90
 90  90  90  90  90  90  90  90  90  90  90  90  90  90  90  90
 90  90  90  90  90  90  90  90  90  90  90  90  90  90  90  90

hour 22:00 sun -30 moon -5
low
100 100 100 100  80  45  20   5   0   5  20  45  80 100 100 100
100 100 100 100  85  50  25  10   5  10  25  50  85 100 100 100
100 100 100 100 100  65  40  25  20  25  40  65 100 100 100 100
100 100 100 100 100  90  65  50  45  50  65  90 100 100 100 100
100 100 100 100 100 100 100  85  80  85 100 100 100 100 100 100
100 100 100 100 100 100 100 100 100 100 100 100 100 100 100 100
100 100 100 100 100 100 100 100 100 100 100 100 100 100 100 100
100 100 100 100 100 100 100 100 100 100 100 100 100 100 100 100

hour 23:00 sun -30 moon -5
low
100 100 100 100 100 100 100 100 100 100 100  85  80  85 100 100
100 100 100 100 100 100 100 100 100  90  65  50  45  50  65  90
100 100 100 100 100 100 100 100 100  65  40  25  20  25  40  65
100 100 100 100 100 100 100 100  85  50  25  10   5  10  25  50
100 100 100 100 100 100 100 100  80  45  20   5   0   5  20  45
100 100 100 100 100 100 100 100  85  50  25  10   5  10  25  50
100 100 100 100 100 100 100 100 100  65  40  25  20  25  40  65
100 100 100 100 100 100 100 100 100  90  65  50  45  50  65  90

hour 00:00 sun -30 moon -5
low
100 100 100 100 100 100 100 100 100 100 100 100 100 100 100 100
100 100 100 100 100 100 100 100 100 100 100 100 100 100 100 100
100 100 100 100 100 100 100 100 100 100 100 100 100 100 100 100
100 100 100 100 100 100 100 100 100 100 100 100 100 100  85  80
100 100 100 100 100 100 100 100 100 100 100 100  90  65  50  45
100 100 100 100 100 100 100 100 100 100 100 100  65  40  25  20
100 100 100 100 100 100 100 100 100 100 100  85  50  25  10   5
100 100 100 100 100 100 100 100 100 100 100  80  45  20   5   0

end
