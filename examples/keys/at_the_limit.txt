The beam
========
  length      6 m
  stiffness   2700 kN m^2 from x = 0 to 6
  support A   pin at x = 0
  support B   roller at x = 6
  point load  10 kN down at x = 3

x runs from the left end. Loads and sag count as positive downward, support
forces upward, and couples clockwise. A positive bending moment is sagging (it
stretches the underside), and a negative one is hogging.

Step 1. Name the unknowns
=========================
  R_A  the upward force from support A
  R_B  the upward force from support B
  C1   a constant of integration: EI times the slope at x = 0
  C2   a constant of integration: EI times the sag at x = 0

Step 2. Integrate from load to sag
==================================
A bracket switches on part way along: <x - a>^n is 0 left of a, and (x - a)^n
from a onward, so <x - a>^0 is a step from 0 to 1. To integrate one, raise its
power by 1 and divide by the new power. One that would be 0 on the whole beam is
left out.

Write the spread loads. Where one stops early, cancel it with an opposite one.
  load = 0

Integrate, and change the sign. Add a step for each support force, and take one
off for each point load.
  shear = R_A - 10 <x - 3>^0 + R_B <x - 6>^0

Integrate. Add a step for each couple and each fixed support's moment.
  moment = R_A x - 10 <x - 3>^1

Integrate, change the sign and add C1. EI is 2700.
  EI slope = -0.5 R_A x^2 + C1 + 5 <x - 3>^2

Integrate, and add C2.
  EI sag = -(1/6) R_A x^3 + C1 x + C2 + (5/3) <x - 3>^3

Step 3. Write one condition for each unknown
============================================
The forces balance, so shear = 0 just past x = 6.
  (1) R_A + R_B - 10 = 0

The turning effects balance, so moment = 0 just past x = 6.
  (2) 6 R_A - 30 = 0

Support A doesn't give, so EI sag = 0 at x = 0.
  (3) C2 = 0

Support B doesn't give, so EI sag = 0 at x = 6.
  (4) -36 R_A + 6 C1 + C2 + 45 = 0

Step 4. Solve for the unknowns
==============================
Take the condition with the fewest unknowns left. Rearrange it for one of them,
put that into the other conditions, and repeat.

  (2) says 6 R_A - 30 = 0
    so R_A = 5

  (1) becomes R_B - 5 = 0
    so R_B = 5

  (3) says C2 = 0

  (4) becomes 6 C1 - 135 = 0
    so C1 = 22.5

Step 5. Put the values in, one stretch at a time
================================================
Multiply out the brackets that are switched on, and divide slope and sag by EI.

From x = 0 to 3:
  load   = 0
  shear  = 5
  moment = 5 x
  slope  = -(1/1080) x^2 + 1/120
  sag    = -(1/3240) x^3 + (1/120) x

From x = 3 to 6:
  load   = 0
  shear  = -5
  moment = -5 x + 30
  slope  = (1/1080) x^2 - (1/90) x + 0.025
  sag    = (1/3240) x^3 - (1/180) x^2 + 0.025 x - 1/60

Diagrams
========
                                       v 10
         =============================================================
         ^                                                           O
         A                                                           B
         0                                                           6

         ^ pin   O roller   # fixed   Z spring   o hinge   @ couple

Shear, in kN
      5 |###############################
      4 |###############################
      3 |###############################
      2 |###############################
      1 |###############################
      0 |-------------------------------------------------------------
     -1 |                              ###############################
     -2 |                              ###############################
     -3 |                              ###############################
     -4 |                              ###############################
     -5 |                              ###############################
         A                                                           B

Bending moment (sagging above the line), in kN m
     15 |                             ###
     14 |                           #######
     13 |                         ###########
     12 |                       ###############
     11 |                     ###################
     10 |                   #######################
      9 |                 ###########################
      8 |               ###############################
      7 |             ###################################
      6 |           #######################################
      5 |         ###########################################
      4 |       ###############################################
      3 |     ###################################################
      2 |   #######################################################
      1 | ###########################################################
      0 |-------------------------------------------------------------
         A                                                           B

Sag (downward), in m
      0 |**---------------------------------------------------------**
  0.002 |  **                                                     **
  0.004 |    ***                                               ***
  0.006 |       **                                           **
  0.008 |         ***                                     ***
   0.01 |            ***                               ***
  0.012 |               ***                         ***
  0.014 |                  ****                 ****
  0.016 |                      *****************
         A                                                           B

Support forces
==============
  A at x = 0  5 kN up
  B at x = 6  5 kN up

Check by plain statics, with turning effects taken about the left end:
  loads, down              10 kN
  supports, up             10 kN
  loads, clockwise         30 kN m
  supports, anticlockwise  30 kN m

Peaks
=====
  positive shear  5 kN
                    all the way from x = 0 to 3
  negative shear  5 kN
                    all the way from x = 3 to 6
  sagging moment  15 kN m
                    at x = 3
  hogging moment  none
  sag             1/60 m (about 0.0166667)
                    at x = 3
  lift            none

A number that's given as a range is irrational, and is sure to lie within it.

Where bending is greatest
=========================
  sagging  15 kN m
             at x = 3

Where bending changes sign
==========================
  Nowhere.

At chosen places
================
At x = 1:
  shear   5 kN
  moment  5 kN m
  slope   1/135 (about 0.00740741)
  sag     13/1620 m (about 0.00802469)

At x = 3:
  shear   5 kN just left
          -5 kN just right
  moment  15 kN m
  slope   0
  sag     1/60 m (about 0.0166667)

Sag limit of 1 in 360
=====================
  span A to B  passes
                 moves 1/60 m (about 0.0166667)
                 may move 1/60 m (about 0.0166667)

The beam passes.
