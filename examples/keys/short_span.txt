The beam
========
  length       12 m
  stiffness    2400 kN m^2 from x = 0 to 12
  support A    pin at x = 0
  support B    roller at x = 8
  support C    roller at x = 12
  spread load  3 kN/m from x = 0 to 12
  point load   40 kN down at x = 10

x runs from the left end. Loads and sag count as positive downward, support
forces upward, and couples clockwise. A positive bending moment is sagging (it
stretches the underside), and a negative one is hogging.

Support forces
==============
  A at x = 0   8.5 kN up
  B at x = 8   48.5 kN up
  C at x = 12  19 kN up

Check by plain statics, with turning effects taken about the left end:
  loads, down              76 kN
  supports, up             76 kN
  loads, clockwise         616 kN m
  supports, anticlockwise  616 kN m

Peaks
=====
  positive shear  33 kN
                    just right of x = 8
  negative shear  19 kN
                    at x = 12
  sagging moment  32 kN m
                    at x = 10
  hogging moment  28 kN m
                    at x = 8
  sag             between 0.0216785 and 0.0216786 m
                    at x between 3.160430 and 3.160431
  lift            between 0.000916331 and 0.000916332 m
                    at x between 7.569079 and 7.569080

A number that's given as a range is irrational, and is sure to lie within it.

Where bending is greatest
=========================
  sagging  32 kN m
             at x = 10

Span by span
============
Span A to B, from x = 0 to 8:
  positive shear  8.5 kN
                    at x = 0
  negative shear  15.5 kN
                    just left of x = 8
  sagging moment  289/24 kN m (about 12.041667)
                    at x = 17/6 (about 2.833333)
  hogging moment  28 kN m
                    at x = 8
  sag             between 0.0216785 and 0.0216786 m
                    at x between 3.160430 and 3.160431
  lift            between 0.000916331 and 0.000916332 m
                    at x between 7.569079 and 7.569080

Span B to C, from x = 8 to 12:
  positive shear  33 kN
                    just right of x = 8
  negative shear  19 kN
                    at x = 12
  sagging moment  32 kN m
                    at x = 10
  hogging moment  28 kN m
                    at x = 8
  sag             between 0.0148669 and 0.0148670 m
                    at x between 10.150486 and 10.150487
  lift            none

Where bending changes sign
==========================
  sagging to hogging  at x = 17/3 (about 5.666667)
  hogging to sagging  at x between 8.884006 and 8.884007

Sag limit of 1 in 360
=====================
  span A to B  passes
                 moves between 0.0216785 and 0.0216786 m
                 may move 1/45 m (about 0.0222222)
  span B to C  fails
                 moves between 0.0148669 and 0.0148670 m
                 may move 1/90 m (about 0.0111111)

The beam fails.
