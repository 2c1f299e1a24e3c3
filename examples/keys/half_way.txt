The beam
========
  length      8 m
  stiffness   5000 kN m^2 from x = 0 to 8
  support A   fixed at x = 0
  support B   roller at x = 8
  point load  5 kN down at x = 3

x runs from the left end. Loads and sag count as positive downward, support
forces upward, and couples clockwise. A positive bending moment is sagging (it
stretches the underside), and a negative one is hogging.

Support forces
==============
  A at x = 0  4.0771484375 kN (about 4.077148) up
              and a moment of 7.6171875 kN m (about 7.617188) anticlockwise
  B at x = 8  0.9228515625 kN (about 0.922852) up

Check by plain statics, with turning effects taken about the left end:
  loads, down              5 kN
  supports, up             5 kN
  loads, clockwise         15 kN m
  supports, anticlockwise  15 kN m

Peaks
=====
  positive shear  4.0771484375 kN (about 4.077148)
                    all the way from x = 0 to 3
  negative shear  0.9228515625 kN (about 0.922852)
                    all the way from x = 3 to 8
  sagging moment  4.6142578125 kN m (about 4.614258)
                    at x = 3
  hogging moment  7.6171875 kN m (about 7.617188)
                    at x = 0
  sag             between 0.00365962 and 0.00365963 m
                    at x between 4.096399 and 4.096400
  lift            none

A number that's given as a range is irrational, and is sure to lie within it.

Where bending is greatest
=========================
  hogging  7.6171875 kN m (about 7.617188)
             at x = 0

Where bending changes sign
==========================
  hogging to sagging  at x = 312/167 (about 1.868263)

At chosen places
================
At x = 0:
  shear   4.0771484375 kN (about 4.077148)
  moment  -7.6171875 kN m (about -7.617188)
  slope   0
  sag     0 m
