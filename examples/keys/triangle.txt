The beam
========
  length       6 m
  stiffness    5000 kN m^2 from x = 0 to 6
  modulus      0.00012 m^3 from x = 0 to 6
  support A    pin at x = 0
  support B    roller at x = 6
  spread load  0 to 4 kN/m from x = 0 to 6

x runs from the left end. Loads and sag count as positive downward, support
forces upward, and couples clockwise. A positive bending moment is sagging (it
stretches the underside), and a negative one is hogging.

Support forces
==============
  A at x = 0  4 kN up
  B at x = 6  8 kN up

Check by plain statics, with turning effects taken about the left end:
  loads, down              12 kN
  supports, up             12 kN
  loads, clockwise         48 kN m
  supports, anticlockwise  48 kN m

Peaks
=====
  positive shear  4 kN
                    at x = 0
  negative shear  8 kN
                    at x = 6
  sagging moment  between 9.237604 and 9.237605 kN m
                    at x between 3.464101 and 3.464102
  hogging moment  none
  sag             between 0.00676220 and 0.00676221 m
                    at x between 3.115977 and 3.115978
  lift            none

A number that's given as a range is irrational, and is sure to lie within it.

Where bending is greatest
=========================
  sagging  between 9.237604 and 9.237605 kN m
             at x between 3.464101 and 3.464102

Greatest bending stress
=======================
  sagging  between 76980.035891 and 76980.035892 kN/m^2
             at x between 3.464101 and 3.464102

Where bending changes sign
==========================
  Nowhere.
