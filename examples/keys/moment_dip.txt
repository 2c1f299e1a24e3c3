The beam
========
  length      6
  stiffness   1 from x = 0 to 6
  support A   pin at x = 0
  support B   roller at x = 6
  point load  9.6 down at x = 3
  couple      12 anticlockwise at x = 2.88
  couple      12 clockwise at x = 3.14

x runs from the left end. Loads and sag count as positive downward, support
forces upward, and couples clockwise. A positive bending moment is sagging (it
stretches the underside), and a negative one is hogging.

Step 1. Name the unknowns
=========================
  R_A  the upward force from support A
  R_B  the upward force from support B
  C1   a constant of integration: EI times the slope at x = 0
  C2   a constant of integration: EI times the sag at x = 0

Step 2. Integrate from load to sag
==================================
A bracket switches on part way along: <x - a>^n is 0 left of a, and (x - a)^n
from a onward, so <x - a>^0 is a step from 0 to 1. To integrate one, raise its
power by 1 and divide by the new power. One that would be 0 on the whole beam is
left out.

Write the spread loads. Where one stops early, cancel it with an opposite one.
  load = 0

Integrate, and change the sign. Add a step for each support force, and take one
off for each point load.
  shear = R_A - 9.6 <x - 3>^0 + R_B <x - 6>^0

Integrate. Add a step for each couple and each fixed support's moment.
  moment = R_A x - 12 <x - 2.88>^0 - 9.6 <x - 3>^1 + 12 <x - 3.14>^0

Integrate, change the sign and add C1. EI is 1.
  EI slope = -0.5 R_A x^2 + C1 + 12 <x - 2.88>^1 + 4.8 <x - 3>^2
             - 12 <x - 3.14>^1

Integrate, and add C2.
  EI sag = -(1/6) R_A x^3 + C1 x + C2 + 6 <x - 2.88>^2 + 1.6 <x - 3>^3
           - 6 <x - 3.14>^2

Step 3. Write one condition for each unknown
============================================
The forces balance, so shear = 0 just past x = 6.
  (1) R_A + R_B - 9.6 = 0

The turning effects balance, so moment = 0 just past x = 6.
  (2) 6 R_A - 28.8 = 0

Support A doesn't give, so EI sag = 0 at x = 0.
  (3) C2 = 0

Support B doesn't give, so EI sag = 0 at x = 6.
  (4) -36 R_A + 6 C1 + C2 + 52.5288 = 0

Step 4. Solve for the unknowns
==============================
Take the condition with the fewest unknowns left. Rearrange it for one of them,
put that into the other conditions, and repeat.

  (2) says 6 R_A - 28.8 = 0
    so R_A = 4.8

  (1) becomes R_B - 4.8 = 0
    so R_B = 4.8

  (3) says C2 = 0

  (4) becomes 6 C1 - 120.2712 = 0
    so C1 = 20.0452

Step 5. Put the values in, one stretch at a time
================================================
Multiply out the brackets that are switched on, and divide slope and sag by EI.

From x = 0 to 2.88:
  load   = 0
  shear  = 4.8
  moment = 4.8 x
  slope  = -2.4 x^2 + 20.0452
  sag    = -0.8 x^3 + 20.0452 x

From x = 2.88 to 3:
  load   = 0
  shear  = 4.8
  moment = 4.8 x - 12
  slope  = -2.4 x^2 + 12 x - 14.5148
  sag    = -0.8 x^3 + 6 x^2 - 14.5148 x + 49.7664

From x = 3 to 3.14:
  load   = 0
  shear  = -4.8
  moment = -4.8 x + 16.8
  slope  = 2.4 x^2 - 16.8 x + 28.6852
  sag    = 0.8 x^3 - 8.4 x^2 + 28.6852 x + 6.5664

From x = 3.14 to 6:
  load   = 0
  shear  = -4.8
  moment = -4.8 x + 28.8
  slope  = 2.4 x^2 - 28.8 x + 66.3652
  sag    = 0.8 x^3 - 14.4 x^2 + 66.3652 x - 52.5912

Diagrams
========
                        12 clockwise @
                                   @ 12 anticlockwise
                                    v 9.6
      =============================================================
      ^                                                           O
      A                                                           B
      0                                                           6

      ^ pin   O roller   # fixed   Z spring   o hinge   @ couple

Shear
   5 |###############################
   4 |###############################
   3 |###############################
   2 |###############################
   1 |###############################
   0 |-------------------------------------------------------------
  -1 |                              ###############################
  -2 |                              ###############################
  -3 |                              ###############################
  -4 |                              ###############################
  -5 |                              ###############################
      A                                                           B

Bending moment (sagging above the line)
  14 |                            #   #
  13 |                           ##   ##
  12 |                        #####   #####
  11 |                      #######   #######
  10 |                    #########   #########
   9 |                  ###########   ###########
   8 |                #############   #############
   7 |              ###############   ###############
   6 |            #################   #################
   5 |          ###################   ###################
   4 |        #####################   #####################
   3 |      #######################   #######################
   2 |    #####################################################
   1 |  #########################################################
   0 |-------------------------------------------------------------
      A                                                           B

Sag (downward)
   0 |**---------------------------------------------------------**
   5 |  **                                                     **
  10 |    ***                                               ***
  15 |       ***                                         ***
  20 |          **                                     **
  25 |            ****                             ****
  30 |                ***                       ***
  35 |                   ******           ******
  40 |                         ***********
      A                                                           B

Support forces
==============
  A at x = 0  4.8 up
  B at x = 6  4.8 up

Check by plain statics, with turning effects taken about the left end:
  loads, down              9.6
  supports, up             9.6
  loads, clockwise         28.8
  supports, anticlockwise  28.8

Peaks
=====
  positive shear  4.8
                    all the way from x = 0 to 3
  negative shear  4.8
                    all the way from x = 3 to 6
  sagging moment  13.824
                    just left of x = 2.88
  hogging moment  none
  sag             between 38.624840 and 38.624841
                    at x between 2.949629 and 2.949630
  lift            none

A number that's given as a range is irrational, and is sure to lie within it.

Where bending is greatest
=========================
  sagging  13.824
             just left of x = 2.88

Where bending changes sign
==========================
  Nowhere.
