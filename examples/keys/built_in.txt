The beam
========
  length      4
  stiffness   1 from x = 0 to 4
  modulus     3 from x = 0 to 4
  support A   fixed at x = 0
  support B   fixed at x = 4
  point load  10 down at x = 2

x runs from the left end. Loads and sag count as positive downward, support
forces upward, and couples clockwise. A positive bending moment is sagging (it
stretches the underside), and a negative one is hogging.

Support forces
==============
  A at x = 0  5 up
              and a moment of 5 anticlockwise
  B at x = 4  5 up
              and a moment of 5 clockwise

Check by plain statics, with turning effects taken about the left end:
  loads, down              10
  supports, up             10
  loads, clockwise         20
  supports, anticlockwise  20

Peaks
=====
  positive shear  5
                    all the way from x = 0 to 2
  negative shear  5
                    all the way from x = 2 to 4
  sagging moment  5
                    at x = 2
  hogging moment  5
                    at x = 0
                    and at x = 4
  sag             10/3 (about 3.333333)
                    at x = 2
  lift            none

A number that's given as a range is irrational, and is sure to lie within it.

Where bending is greatest
=========================
  sagging  5
             at x = 2
  hogging  5
             at x = 0
             and at x = 4

Greatest bending stress
=======================
  sagging  5/3 (about 1.666667)
             at x = 2
  hogging  5/3 (about 1.666667)
             at x = 0
             and at x = 4

Where bending changes sign
==========================
  hogging to sagging  at x = 1
  sagging to hogging  at x = 3
