The beam
========
  length      12
  stiffness   1000 from x = 0 to 12
  support A   roller at x = 2
  support B   fixed at x = 6
  support C   spring of 100 at x = 12
  hinge 1     at x = 8
  couple      8 clockwise at x = 3
  point load  6 down at x = 10

x runs from the left end. Loads and sag count as positive downward, support
forces upward, and couples clockwise. A positive bending moment is sagging (it
stretches the underside), and a negative one is hogging.

Support forces
==============
  A at x = 2   2.8125 down
  B at x = 6   5.8125 up
               and a moment of 2.75 anticlockwise
  C at x = 12  3 up

Support A pulls down. These answers hold only if the beam is fastened to it.

Check by plain statics, with turning effects taken about the left end:
  loads, down              6
  supports, up             6
  loads, clockwise         68
  supports, anticlockwise  68

Peaks
=====
  positive shear  3
                    all the way from x = 6 to 10
  negative shear  3
                    all the way from x = 10 to 12
  sagging moment  6
                    at x = 10
  hogging moment  6
                    just right of x = 6
  sag             between 0.0301924 and 0.0301925
                    at x between 11.422649 and 11.422650
  lift            0.003
                    at x = 0

A number that's given as a range is irrational, and is sure to lie within it.

Where bending is greatest
=========================
  sagging  6
             at x = 10
  hogging  6
             just right of x = 6

Span by span
============
Overhang left of A, from x = 0 to 2:
  positive shear  none
  negative shear  none
  sagging moment  none
  hogging moment  none
  sag             none
  lift            0.003
                    at x = 0

Span A to B, from x = 2 to 6:
  positive shear  none
  negative shear  2.8125
                    all the way from x = 2 to 6
  sagging moment  5.1875
                    just right of x = 3
  hogging moment  3.25
                    just left of x = 6
  sag             2197/759375 (about 0.00289317)
                    at x = 166/45 (about 3.688889)
  lift            none

Span B to C, from x = 6 to 12:
  positive shear  3
                    all the way from x = 6 to 10
  negative shear  3
                    all the way from x = 10 to 12
  sagging moment  6
                    at x = 10
  hogging moment  6
                    just right of x = 6
  sag             between 0.0301924 and 0.0301925
                    at x between 11.422649 and 11.422650
  lift            none

Where bending changes sign
==========================
  hogging to sagging  in a jump at x = 3
  sagging to hogging  at x = 218/45 (about 4.844444)
  hogging to sagging  at x = 8

At chosen places
================
At x = 0:
  shear   0
  moment  0
  slope   0.0015
  sag     -0.003

At x = 6:
  shear   -2.8125 just left
          3 just right
  moment  -3.25 just left
          -6 just right
  slope   0
  sag     0

At x = 8:
  shear   3
  moment  0
  slope   0.006 just left
          0.0115 just right
  sag     0.008

Sag limit of 1 in 200
=====================
  overhang left of A  passes
                        moves 0.003
                        may move 0.02
  span A to B         passes
                        moves 2197/759375 (about 0.00289317)
                        may move 0.02
  span B to C         fails
                        moves between 0.0301924 and 0.0301925
                        may move 0.03

The beam fails.
