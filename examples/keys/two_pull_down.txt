The beam
========
  length      14 m
  stiffness   4000 kN m^2 from x = 0 to 14
  support A   pin at x = 0
  support B   roller at x = 2
  support C   fixed at x = 6
  support D   spring of 500 kN/m at x = 10
  support E   roller at x = 14
  hinge 1     at x = 4
  hinge 2     at x = 8
  hinge 3     at x = 12
  point load  6 kN down at x = 3
  point load  4 kN up at x = 9
  point load  20 kN up at x = 7

x runs from the left end. Loads and sag count as positive downward, support
forces upward, and couples clockwise. A positive bending moment is sagging (it
stretches the underside), and a negative one is hogging.

Support forces
==============
  A at x = 0   1.375 kN down
  B at x = 2   5.75 kN up
  C at x = 6   20.375 kN down
               and a moment of 27.25 kN m clockwise
  D at x = 10  2 kN down
  E at x = 14  0 kN

Support A pulls down. These answers hold only if the beam is fastened to it.
Support D pulls down. These answers hold only if the beam is fastened to it.

Check by plain statics, with turning effects taken about the left end:
  loads, down              -18 kN
  supports, up             -18 kN
  loads, clockwise         -158 kN m
  supports, anticlockwise  -158 kN m

Peaks
=====
  positive shear  4.375 kN
                    all the way from x = 2 to 3
  negative shear  22 kN
                    all the way from x = 6 to 7
  sagging moment  24 kN m
                    just right of x = 6
  hogging moment  3.25 kN m
                    just left of x = 6
  sag             13/12000 m (about 0.00108333)
                    at x = 4
  lift            0.0055 m
                    at x = 8

A number that's given as a range is irrational, and is sure to lie within it.

Where bending is greatest
=========================
  sagging  24 kN m
             just right of x = 6

Span by span
============
Span A to B, from x = 0 to 2:
  positive shear  none
  negative shear  1.375 kN
                    all the way from x = 0 to 2
  sagging moment  none
  hogging moment  2.75 kN m
                    at x = 2
  sag             none
  lift            between 0.000176412 and 0.000176413 m
                    at x between 1.154700 and 1.154701

Span B to C, from x = 2 to 6:
  positive shear  4.375 kN
                    all the way from x = 2 to 3
  negative shear  1.625 kN
                    all the way from x = 3 to 6
  sagging moment  1.625 kN m
                    at x = 3
  hogging moment  3.25 kN m
                    just left of x = 6
  sag             13/12000 m (about 0.00108333)
                    at x = 4
  lift            none

Span C to D, from x = 6 to 10:
  positive shear  2 kN
                    all the way from x = 9 to 10
  negative shear  22 kN
                    all the way from x = 6 to 7
  sagging moment  24 kN m
                    just right of x = 6
  hogging moment  2 kN m
                    at x = 9
  sag             none
  lift            0.0055 m
                    at x = 8

Span D to E, from x = 10 to 14:
  positive shear  none
  negative shear  none
  sagging moment  none
  hogging moment  none
  sag             none
  lift            0.004 m
                    at x = 10

Where bending changes sign
==========================
  hogging to sagging  at x = 92/35 (about 2.628571)
  sagging to hogging  at x = 4
  hogging to sagging  in a jump at x = 6
  sagging to hogging  at x = 8

Sag limit of 1 in 1.5
=====================
  span A to B  passes
                 moves between 0.000176412 and 0.000176413 m
                 may move 4/3 m (about 1.333333)
  span B to C  passes
                 moves 13/12000 m (about 0.00108333)
                 may move 8/3 m (about 2.666667)
  span C to D  passes
                 moves 0.0055 m
                 may move 8/3 m (about 2.666667)
  span D to E  passes
                 moves 0.004 m
                 may move 8/3 m (about 2.666667)

The beam passes.
