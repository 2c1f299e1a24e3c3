The beam
========
  length      10
  stiffness   1 from x = 0 to 10
  support A   fixed at x = 10
  couple      4 clockwise at x = 0
  point load  2 down at x = 0
  point load  2 up at x = 2
  point load  3 down at x = 4
  point load  6 up at x = 5
  point load  6 down at x = 6

x runs from the left end. Loads and sag count as positive downward, support
forces upward, and couples clockwise. A positive bending moment is sagging (it
stretches the underside), and a negative one is hogging.

Support forces
==============
  A at x = 10  3 up
               and a moment of 12 clockwise

Check by plain statics, with turning effects taken about the left end:
  loads, down              3
  supports, up             3
  loads, clockwise         18
  supports, anticlockwise  18

Peaks
=====
  positive shear  3
                    all the way from x = 5 to 6
  negative shear  3
                    all the way from x = 4 to 5
                    and all the way from x = 6 to 10
  sagging moment  4
                    at x = 0
  hogging moment  12
                    at x = 10
  sag             661/3 (about 220.333333)
                    at x = 0
  lift            none

A number that's given as a range is irrational, and is sure to lie within it.

Where bending is greatest
=========================
  hogging  12
             at x = 10

Where bending changes sign
==========================
  sagging to hogging  all the way from x = 2 to 4
