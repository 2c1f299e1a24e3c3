The beam
========
  length       8 m
  stiffness    5000 kN m^2 from x = 0 to 8
  modulus      0.00016 m^3 from x = 0 to 8
  support A    fixed at x = 0
  support B    roller at x = 6
  spread load  4 kN/m from x = 0 to 8
  point load   3 kN down at x = 8

x runs from the left end. Loads and sag count as positive downward, support
forces upward, and couples clockwise. A positive bending moment is sagging (it
stretches the underside), and a negative one is hogging.

Support forces
==============
  A at x = 0  11.5 kN up
              and a moment of 11 kN m anticlockwise
  B at x = 6  23.5 kN up

Check by plain statics, with turning effects taken about the left end:
  loads, down              35 kN
  supports, up             35 kN
  loads, clockwise         152 kN m
  supports, anticlockwise  152 kN m

Peaks
=====
  positive shear  11.5 kN
                    at x = 0
  negative shear  12.5 kN
                    just left of x = 6
  sagging moment  5.53125 kN m
                    at x = 2.875
  hogging moment  14 kN m
                    at x = 6
  sag             0.0044 m
                    at x = 8
  lift            between 0.0000690101 and 0.0000690102 m
                    at x between 5.760828 and 5.760829

A number that's given as a range is irrational, and is sure to lie within it.

Where bending is greatest
=========================
  hogging  14 kN m
             at x = 6

Greatest bending stress
=======================
  hogging  87500 kN/m^2
             at x = 6

Span by span
============
Span A to B, from x = 0 to 6:
  positive shear  11.5 kN
                    at x = 0
  negative shear  12.5 kN
                    just left of x = 6
  sagging moment  5.53125 kN m
                    at x = 2.875
  hogging moment  14 kN m
                    at x = 6
  sag             between 0.00226019 and 0.00226020 m
                    at x between 2.864171 and 2.864172
  lift            between 0.0000690101 and 0.0000690102 m
                    at x between 5.760828 and 5.760829

Overhang right of B, from x = 6 to 8:
  positive shear  11 kN
                    just right of x = 6
  negative shear  none
  sagging moment  none
  hogging moment  14 kN m
                    at x = 6
  sag             0.0044 m
                    at x = 8
  lift            none

Where bending changes sign
==========================
  hogging to sagging  at x between 1.211983 and 1.211984
  sagging to hogging  at x between 4.538016 and 4.538017

At chosen places
================
At x = 3:
  shear   -0.5 kN
  moment  5.5 kN m
  slope   -0.00015
  sag     0.00225 m

Sag limit of 1 in 360
=====================
  span A to B          passes
                         moves between 0.00226019 and 0.00226020 m
                         may move 1/60 m (about 0.0166667)
  overhang right of B  passes
                         moves 0.0044 m
                         may move 1/90 m (about 0.0111111)

The beam passes.
