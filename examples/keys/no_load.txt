The beam
========
  length     4
  stiffness  1 from x = 0 to 4
  modulus    2 from x = 0 to 4
  support A  fixed at x = 0
  support B  roller at x = 4
  hinge 1    at x = 1

x runs from the left end. Loads and sag count as positive downward, support
forces upward, and couples clockwise. A positive bending moment is sagging (it
stretches the underside), and a negative one is hogging.

Support forces
==============
  A at x = 0  0
              and a moment of 0
  B at x = 4  0

Check by plain statics, with turning effects taken about the left end:
  loads, down              0
  supports, up             0
  loads, clockwise         0
  supports, anticlockwise  0

Peaks
=====
  positive shear  none
  negative shear  none
  sagging moment  none
  hogging moment  none
  sag             none
  lift            none

A number that's given as a range is irrational, and is sure to lie within it.

Where bending is greatest
=========================
  The beam doesn't bend.

Greatest bending stress
=======================
  The beam doesn't bend.

Where bending changes sign
==========================
  Nowhere.

Sag limit of 1 in 8
===================
  span A to B  passes
                 moves 0
                 may move 0.5

The beam passes.
