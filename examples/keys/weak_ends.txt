The beam
========
  length       6 m
  stiffness    5000 kN m^2 from x = 0 to 6
  modulus      0.0004 m^3 from x = 0 to 2
  modulus      0.0008 m^3 from x = 2 to 4
  modulus      0.0004 m^3 from x = 4 to 6
  support A    pin at x = 0
  support B    roller at x = 6
  spread load  2 kN/m from x = 0 to 6

x runs from the left end. Loads and sag count as positive downward, support
forces upward, and couples clockwise. A positive bending moment is sagging (it
stretches the underside), and a negative one is hogging.

Support forces
==============
  A at x = 0  6 kN up
  B at x = 6  6 kN up

Check by plain statics, with turning effects taken about the left end:
  loads, down              12 kN
  supports, up             12 kN
  loads, clockwise         36 kN m
  supports, anticlockwise  36 kN m

Peaks
=====
  positive shear  6 kN
                    at x = 0
  negative shear  6 kN
                    at x = 6
  sagging moment  9 kN m
                    at x = 3
  hogging moment  none
  sag             0.00675 m
                    at x = 3
  lift            none

A number that's given as a range is irrational, and is sure to lie within it.

Where bending is greatest
=========================
  sagging  9 kN m
             at x = 3

Greatest bending stress
=======================
  sagging  20000 kN/m^2
             just left of x = 2
             and just right of x = 4

Where bending changes sign
==========================
  Nowhere.
