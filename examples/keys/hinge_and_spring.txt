The beam
========
  length      6 m
  stiffness   2000 kN m^2 from x = 0 to 2
  stiffness   1000 kN m^2 from x = 2 to 6
  support A   fixed at x = 0
  support B   spring of 100 kN/m at x = 6
  hinge 1     at x = 4
  point load  6 kN down at x = 5

x runs from the left end. Loads and sag count as positive downward, support
forces upward, and couples clockwise. A positive bending moment is sagging (it
stretches the underside), and a negative one is hogging.

Step 1. Name the unknowns
=========================
  R_A  the upward force from support A
  M_A  the clockwise moment from support A
  R_B  the upward force from support B
  H1   EI times the jump in slope at hinge 1
  C1   a constant of integration: EI times the slope at x = 0
  C2   a constant of integration: EI times the sag at x = 0

Step 2. Integrate from load to sag
==================================
A bracket switches on part way along: <x - a>^n is 0 left of a, and (x - a)^n
from a onward, so <x - a>^0 is a step from 0 to 1. To integrate one, raise its
power by 1 and divide by the new power. One that would be 0 on the whole beam is
left out.

Write the spread loads. Where one stops early, cancel it with an opposite one.
  load = 0

Integrate, and change the sign. Add a step for each support force, and take one
off for each point load.
  shear = R_A - 6 <x - 5>^0 + R_B <x - 6>^0

Integrate. Add a step for each couple and each fixed support's moment.
  moment = R_A x + M_A - 6 <x - 5>^1

The stiffness varies, so let EI be the left end's, 2000, and scale the moment on
each stretch by EI over that stretch's own stiffness. Where the scale changes,
add the change times the moment, rewritten in brackets that start there.
  from x = 0 to 2  scale 1
  from x = 2 to 6  scale 2

  scaled moment = R_A x + M_A + 2 R_A <x - 2>^0 + R_A <x - 2>^1 + M_A <x - 2>^0
                  - 12 <x - 5>^1

Integrate, change the sign and add C1. Add a step for each hinge. EI is 2000.
  EI slope = -0.5 R_A x^2 - M_A x + C1 - 2 R_A <x - 2>^1 - 0.5 R_A <x - 2>^2
             - M_A <x - 2>^1 + H1 <x - 4>^0 + 6 <x - 5>^2

Integrate, and add C2.
  EI sag = -(1/6) R_A x^3 - 0.5 M_A x^2 + C1 x + C2 - R_A <x - 2>^2
           - (1/6) R_A <x - 2>^3 - 0.5 M_A <x - 2>^2 + H1 <x - 4>^1
           + 2 <x - 5>^3

Step 3. Write one condition for each unknown
============================================
The forces balance, so shear = 0 just past x = 6.
  (1) R_A + R_B - 6 = 0

The turning effects balance, so moment = 0 just past x = 6.
  (2) 6 R_A + M_A - 6 = 0

Hinge 1 turns freely, so moment = 0 at x = 4.
  (3) 4 R_A + M_A = 0

Support A doesn't give, so EI sag = 0 at x = 0.
  (4) C2 = 0

Support A doesn't turn, so EI slope = 0 at x = 0.
  (5) C1 = 0

Spring B gives, so EI sag - EI R_B / 100 = 0 at x = 6.
  (6) -(188/3) R_A - 26 M_A - 20 R_B + 2 H1 + 6 C1 + C2 + 2 = 0

Step 4. Solve for the unknowns
==============================
Take the condition with the fewest unknowns left. Rearrange it for one of them,
put that into the other conditions, and repeat.

  (4) says C2 = 0

  (5) says C1 = 0

  (1) says R_A + R_B - 6 = 0
    so R_A = -R_B + 6

  (2) becomes M_A - 6 R_B + 30 = 0
    so M_A = 6 R_B - 30

  (3) becomes 2 R_B - 6 = 0
    so R_B = 3

  (6) becomes 2 H1 + 66 = 0
    so H1 = -33

Now work back up, putting in the values you know.
  M_A = 6 R_B - 30 = -12
  R_A = -R_B + 6 = 3

Step 5. Put the values in, one stretch at a time
================================================
Multiply out the brackets that are switched on, and divide slope and sag by EI.

From x = 0 to 2:
  load   = 0
  shear  = 3
  moment = 3 x - 12
  slope  = -0.00075 x^2 + 0.006 x
  sag    = -0.00025 x^3 + 0.003 x^2

From x = 2 to 4:
  load   = 0
  shear  = 3
  moment = 3 x - 12
  slope  = -0.0015 x^2 + 0.012 x - 0.009
  sag    = -0.0005 x^3 + 0.006 x^2 - 0.009 x + 0.008

From x = 4 to 5:
  load   = 0
  shear  = 3
  moment = 3 x - 12
  slope  = -0.0015 x^2 + 0.012 x - 0.0255
  sag    = -0.0005 x^3 + 0.006 x^2 - 0.0255 x + 0.074

From x = 5 to 6:
  load   = 0
  shear  = -3
  moment = -3 x + 18
  slope  = 0.0015 x^2 - 0.018 x + 0.0495
  sag    = 0.0005 x^3 - 0.009 x^2 + 0.0495 x - 0.051

Diagrams
========
                                                         6 v
         ========================================o====================
         #                                                           Z
         A                                                           B
         0                                       4                   6

         ^ pin   O roller   # fixed   Z spring   o hinge   @ couple

Shear, in kN
      3 |###################################################
    2.5 |###################################################
      2 |###################################################
    1.5 |###################################################
      1 |###################################################
    0.5 |###################################################
      0 |-------------------------------------------------------------
   -0.5 |                                                  ###########
     -1 |                                                  ###########
   -1.5 |                                                  ###########
     -2 |                                                  ###########
   -2.5 |                                                  ###########
     -3 |                                                  ###########
         A                                                           B

Bending moment (sagging above the line), in kN m
      3 |                                                 ###
      2 |                                             ###########
      1 |                                          #################
      0 |-------------------------------------------------------------
     -1 |#######################################
     -2 |####################################
     -3 |################################
     -4 |#############################
     -5 |##########################
     -6 |######################
     -7 |###################
     -8 |################
     -9 |############
    -10 |#########
    -11 |######
    -12 |##
         A                                                           B

Sag (downward), in m
      0 |**********---------------------------------------------------
  0.005 |          ********
   0.01 |                  *****
  0.015 |                       ****
   0.02 |                           ****
  0.025 |                               ****
   0.03 |                                   ***                 ******
  0.035 |                                      *****************
         A                                                           B

Support forces
==============
  A at x = 0  3 kN up
              and a moment of 12 kN m anticlockwise
  B at x = 6  3 kN up

Check by plain statics, with turning effects taken about the left end:
  loads, down              6 kN
  supports, up             6 kN
  loads, clockwise         30 kN m
  supports, anticlockwise  30 kN m

Peaks
=====
  positive shear  3 kN
                    all the way from x = 0 to 5
  negative shear  3 kN
                    all the way from x = 5 to 6
  sagging moment  3 kN m
                    at x = 5
  hogging moment  12 kN m
                    at x = 0
  sag             0.036 m
                    at x = 4
  lift            none

A number that's given as a range is irrational, and is sure to lie within it.

Where bending is greatest
=========================
  hogging  12 kN m
             at x = 0

Where bending changes sign
==========================
  hogging to sagging  at x = 4
