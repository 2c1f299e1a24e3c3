The beam
========
  length       4
  stiffness    1 from x = 0 to 4
  support A    fixed at x = 0
  support B    roller at x = 4
  spread load  1 from x = 0 to 4

x runs from the left end. Loads and sag count as positive downward, support
forces upward, and couples clockwise. A positive bending moment is sagging (it
stretches the underside), and a negative one is hogging.

Support forces
==============
  A at x = 0  2.5 up
              and a moment of 2 anticlockwise
  B at x = 4  1.5 up

Check by plain statics, with turning effects taken about the left end:
  loads, down              4
  supports, up             4
  loads, clockwise         8
  supports, anticlockwise  8

Peaks
=====
  positive shear  2.5
                    at x = 0
  negative shear  1.5
                    at x = 4
  sagging moment  1.125
                    at x = 2.5
  hogging moment  2
                    at x = 0
  sag             between 1.386527 and 1.386528
                    at x between 2.313859 and 2.313860
  lift            none

A number that's given as a range is irrational, and is sure to lie within it.

Where bending is greatest
=========================
  hogging  2
             at x = 0

Where bending changes sign
==========================
  hogging to sagging  at x = 1

Sag limit of 1 in 2.884905
==========================
  span A to B  passes
                 moves between 1.386527 and 1.386528
                 may move 800000/576981 (about 1.386527)

The beam passes.
