The beam
========
  length       4200 mm
  stiffness    320000000000 N mm^2 from x = 0 to 4200
  modulus      298000 mm^3 from x = 0 to 4200
  support A    pin at x = 0
  support B    roller at x = 4200
  spread load  1.2 N/mm from x = 0 to 4200

x runs from the left end. Loads and sag count as positive downward, support
forces upward, and couples clockwise. A positive bending moment is sagging (it
stretches the underside), and a negative one is hogging.

Support forces
==============
  A at x = 0     2520 N up
  B at x = 4200  2520 N up

Check by plain statics, with turning effects taken about the left end:
  loads, down              5040 N
  supports, up             5040 N
  loads, clockwise         10584000 N mm
  supports, anticlockwise  10584000 N mm

Peaks
=====
  positive shear  2520 N
                    at x = 0
  negative shear  2520 N
                    at x = 4200
  sagging moment  2646000 N mm
                    at x = 2100
  hogging moment  none
  sag             15.193828125 mm (about 15.193828)
                    at x = 2100
  lift            none

A number that's given as a range is irrational, and is sure to lie within it.

Where bending is greatest
=========================
  sagging  2646000 N mm
             at x = 2100

Greatest bending stress
=======================
  sagging  1323/149 N/mm^2 (about 8.879195)
             at x = 2100

Where bending changes sign
==========================
  Nowhere.
