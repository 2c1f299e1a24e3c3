The beam
========
  length      6 m
  stiffness   20000 kN m^2 from x = 0 to 6
  support A   pin at x = 0
  support B   roller at x = 6
  point load  12 kN down at x = 10/3

x runs from the left end. Loads and sag count as positive downward, support
forces upward, and couples clockwise. A positive bending moment is sagging (it
stretches the underside), and a negative one is hogging.

Support forces
==============
  A at x = 0  16/3 kN (about 5.333333) up
  B at x = 6  20/3 kN (about 6.666667) up

Check by plain statics, with turning effects taken about the left end:
  loads, down              12 kN
  supports, up             12 kN
  loads, clockwise         40 kN m
  supports, anticlockwise  40 kN m

Peaks
=====
  positive shear  16/3 kN (about 5.333333)
                    all the way from x = 0 to 10/3
  negative shear  20/3 kN (about 6.666667)
                    all the way from x = 10/3 to 6
  sagging moment  160/9 kN m (about 17.777778)
                    at x = 10/3 (about 3.333333)
  hogging moment  none
  sag             between 0.00265620 and 0.00265621 m
                    at x between 3.103164 and 3.103165
  lift            none

A number that's given as a range is irrational, and is sure to lie within it.

Where bending is greatest
=========================
  sagging  160/9 kN m (about 17.777778)
             at x = 10/3 (about 3.333333)

Where bending changes sign
==========================
  Nowhere.
