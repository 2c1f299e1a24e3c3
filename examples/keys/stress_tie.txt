The beam
========
  length     4
  stiffness  1 from x = 0 to 4
  modulus    1 from x = 0 to 1
  modulus    3 from x = 1 to 4
  support A  pin at x = 0
  support B  roller at x = 4
  couple     8 clockwise at x = 1

x runs from the left end. Loads and sag count as positive downward, support
forces upward, and couples clockwise. A positive bending moment is sagging (it
stretches the underside), and a negative one is hogging.

Support forces
==============
  A at x = 0  2 down
  B at x = 4  2 up

Support A pulls down. These answers hold only if the beam is fastened to it.

Check by plain statics, with turning effects taken about the left end:
  loads, down              0
  supports, up             0
  loads, clockwise         8
  supports, anticlockwise  8

Peaks
=====
  positive shear  none
  negative shear  2
                    all the way from x = 0 to 4
  sagging moment  6
                    just right of x = 1
  hogging moment  2
                    just left of x = 1
  sag             between 6.013701 and 6.013702
                    at x between 1.918334 and 1.918335
  lift            none

A number that's given as a range is irrational, and is sure to lie within it.

Where bending is greatest
=========================
  sagging  6
             just right of x = 1

Greatest bending stress
=======================
  sagging  2
             just right of x = 1
  hogging  2
             just left of x = 1

Where bending changes sign
==========================
  hogging to sagging  in a jump at x = 1
