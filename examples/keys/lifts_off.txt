The beam
========
  length      8
  stiffness   5000 from x = 0 to 8
  modulus     0.0004 from x = 0 to 8
  support A   pin at x = 0
  support B   roller at x = 4
  support C   roller at x = 8
  point load  16 down at x = 2

x runs from the left end. Loads and sag count as positive downward, support
forces upward, and couples clockwise. A positive bending moment is sagging (it
stretches the underside), and a negative one is hogging.

Support forces
==============
  A at x = 0  6.5 up
  B at x = 4  11 up
  C at x = 8  1.5 down

Support C pulls down. These answers hold only if the beam is fastened to it.

Check by plain statics, with turning effects taken about the left end:
  loads, down              16
  supports, up             16
  loads, clockwise         32
  supports, anticlockwise  32

Peaks
=====
  positive shear  6.5
                    all the way from x = 0 to 2
  negative shear  9.5
                    all the way from x = 2 to 4
  sagging moment  13
                    at x = 2
  hogging moment  6
                    at x = 4
  sag             between 0.00307446 and 0.00307447
                    at x between 1.921537 and 1.921538
  lift            between 0.00123168 and 0.00123169
                    at x between 5.690598 and 5.690599

A number that's given as a range is irrational, and is sure to lie within it.

Where bending is greatest
=========================
  sagging  13
             at x = 2

Greatest bending stress
=======================
  sagging  32500
             at x = 2

Span by span
============
Span A to B, from x = 0 to 4:
  positive shear  6.5
                    all the way from x = 0 to 2
  negative shear  9.5
                    all the way from x = 2 to 4
  sagging moment  13
                    at x = 2
  hogging moment  6
                    at x = 4
  sag             between 0.00307446 and 0.00307447
                    at x between 1.921537 and 1.921538
  lift            none

Span B to C, from x = 4 to 8:
  positive shear  1.5
                    all the way from x = 4 to 8
  negative shear  none
  sagging moment  none
  hogging moment  6
                    at x = 4
  sag             none
  lift            between 0.00123168 and 0.00123169
                    at x between 5.690598 and 5.690599

Where bending changes sign
==========================
  sagging to hogging  at x = 64/19 (about 3.368421)

Sag limit of 1 in 1000
======================
  span A to B  passes
                 moves between 0.00307446 and 0.00307447
                 may move 0.004
  span B to C  passes
                 moves between 0.00123168 and 0.00123169
                 may move 0.004

The beam passes.
