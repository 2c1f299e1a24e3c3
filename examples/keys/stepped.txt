The beam
========
  length      6 m
  stiffness   5000 kN m^2 from x = 0 to 6
  modulus     0.0005 m^3 from x = 0 to 2
  modulus     0.0002 m^3 from x = 2 to 6
  support A   pin at x = 0
  support B   roller at x = 6
  point load  12 kN down at x = 2

x runs from the left end. Loads and sag count as positive downward, support
forces upward, and couples clockwise. A positive bending moment is sagging (it
stretches the underside), and a negative one is hogging.

Support forces
==============
  A at x = 0  8 kN up
  B at x = 6  4 kN up

Check by plain statics, with turning effects taken about the left end:
  loads, down              12 kN
  supports, up             12 kN
  loads, clockwise         24 kN m
  supports, anticlockwise  24 kN m

Peaks
=====
  positive shear  8 kN
                    all the way from x = 0 to 2
  negative shear  4 kN
                    all the way from x = 2 to 6
  sagging moment  16 kN m
                    at x = 2
  hogging moment  none
  sag             between 0.00928991 and 0.00928992 m
                    at x between 2.734013 and 2.734014
  lift            none

A number that's given as a range is irrational, and is sure to lie within it.

Where bending is greatest
=========================
  sagging  16 kN m
             at x = 2

Greatest bending stress
=======================
  sagging  80000 kN/m^2
             just right of x = 2

Where bending changes sign
==========================
  Nowhere.
