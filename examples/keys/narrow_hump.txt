The beam
========
  length      6
  stiffness   1 from x = 0 to 6
  support A   pin at x = 0
  support B   roller at x = 6
  point load  15 down at x = 3
  couple      30 clockwise at x = 2.98
  couple      30 anticlockwise at x = 2.99

x runs from the left end. Loads and sag count as positive downward, support
forces upward, and couples clockwise. A positive bending moment is sagging (it
stretches the underside), and a negative one is hogging.

Step 1. Name the unknowns
=========================
  R_A  the upward force from support A
  R_B  the upward force from support B
  C1   a constant of integration: EI times the slope at x = 0
  C2   a constant of integration: EI times the sag at x = 0

Step 2. Integrate from load to sag
==================================
A bracket switches on part way along: <x - a>^n is 0 left of a, and (x - a)^n
from a onward, so <x - a>^0 is a step from 0 to 1. To integrate one, raise its
power by 1 and divide by the new power. One that would be 0 on the whole beam is
left out.

Write the spread loads. Where one stops early, cancel it with an opposite one.
  load = 0

Integrate, and change the sign. Add a step for each support force, and take one
off for each point load.
  shear = R_A - 15 <x - 3>^0 + R_B <x - 6>^0

Integrate. Add a step for each couple and each fixed support's moment.
  moment = R_A x + 30 <x - 2.98>^0 - 30 <x - 2.99>^0 - 15 <x - 3>^1

Integrate, change the sign and add C1. EI is 1.
  EI slope = -0.5 R_A x^2 + C1 - 30 <x - 2.98>^1 + 30 <x - 2.99>^1
             + 7.5 <x - 3>^2

Integrate, and add C2.
  EI sag = -(1/6) R_A x^3 + C1 x + C2 - 15 <x - 2.98>^2 + 15 <x - 2.99>^2
           + 2.5 <x - 3>^3

Step 3. Write one condition for each unknown
============================================
The forces balance, so shear = 0 just past x = 6.
  (1) R_A + R_B - 15 = 0

The turning effects balance, so moment = 0 just past x = 6.
  (2) 6 R_A - 45 = 0

Support A doesn't give, so EI sag = 0 at x = 0.
  (3) C2 = 0

Support B doesn't give, so EI sag = 0 at x = 6.
  (4) -36 R_A + 6 C1 + C2 + 66.5955 = 0

Step 4. Solve for the unknowns
==============================
Take the condition with the fewest unknowns left. Rearrange it for one of them,
put that into the other conditions, and repeat.

  (2) says 6 R_A - 45 = 0
    so R_A = 7.5

  (1) becomes R_B - 7.5 = 0
    so R_B = 7.5

  (3) says C2 = 0

  (4) becomes 6 C1 - 203.4045 = 0
    so C1 = 33.90075

Step 5. Put the values in, one stretch at a time
================================================
Multiply out the brackets that are switched on, and divide slope and sag by EI.

From x = 0 to 2.98:
  load   = 0
  shear  = 7.5
  moment = 7.5 x
  slope  = -3.75 x^2 + 33.90075
  sag    = -1.25 x^3 + 33.90075 x

From x = 2.98 to 2.99:
  load   = 0
  shear  = 7.5
  moment = 7.5 x + 30
  slope  = -3.75 x^2 - 30 x + 123.30075
  sag    = -1.25 x^3 - 15 x^2 + 123.30075 x - 133.206

From x = 2.99 to 3:
  load   = 0
  shear  = 7.5
  moment = 7.5 x
  slope  = -3.75 x^2 + 33.60075
  sag    = -1.25 x^3 + 33.60075 x + 0.8955

From x = 3 to 6:
  load   = 0
  shear  = -7.5
  moment = -7.5 x + 45
  slope  = 3.75 x^2 - 45 x + 101.10075
  sag    = 1.25 x^3 - 22.5 x^2 + 101.10075 x - 66.6045

Diagrams
========
                                    @ 30 anticlockwise
                                    @ 30 clockwise
                                    v 15
      =============================================================
      ^                                                           O
      A                                                           B
      0                                                           6

      ^ pin   O roller   # fixed   Z spring   o hinge   @ couple

Shear
   8 |###############################
   7 |###############################
   6 |###############################
   5 |###############################
   4 |###############################
   3 |###############################
   2 |###############################
   1 |###############################
   0 |-------------------------------------------------------------
  -1 |                              ###############################
  -2 |                              ###############################
  -3 |                              ###############################
  -4 |                              ###############################
  -5 |                              ###############################
  -6 |                              ###############################
  -7 |                              ###############################
  -8 |                              ###############################
      A                                                           B

Bending moment (sagging above the line)
  50 |                              #
  45 |                              #
  40 |                              #
  35 |                              #
  30 |                              #
  25 |                              #
  20 |                        #############
  15 |                 ###########################
  10 |          #########################################
   5 |    #####################################################
   0 |-------------------------------------------------------------
      A                                                           B

Sag (downward)
   0 |*-----------------------------------------------------------*
   5 | **                                                       **
  10 |   *                                                     *
  15 |    **                                                 **
  20 |      *                                               *
  25 |       **                                           **
  30 |         *                                         *
  35 |          **                                     **
  40 |            **                                 **
  45 |              **                             **
  50 |                **                         **
  55 |                  **                     **
  60 |                    ***               ***
  65 |                       ******   ******
  70 |                             ***
      A                                                           B

Support forces
==============
  A at x = 0  7.5 up
  B at x = 6  7.5 up

Check by plain statics, with turning effects taken about the left end:
  loads, down              15
  supports, up             15
  loads, clockwise         45
  supports, anticlockwise  45

Peaks
=====
  positive shear  7.5
                    all the way from x = 0 to 3
  negative shear  7.5
                    all the way from x = 3 to 6
  sagging moment  52.425
                    just left of x = 2.99
  hogging moment  none
  sag             between 67.948245 and 67.948246
                    at x between 2.993359 and 2.993360
  lift            none

A number that's given as a range is irrational, and is sure to lie within it.

Where bending is greatest
=========================
  sagging  52.425
             just left of x = 2.99

Where bending changes sign
==========================
  Nowhere.
