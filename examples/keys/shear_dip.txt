The beam
========
  length      6
  stiffness   1 from x = 0 to 6
  support A   fixed at x = 0
  point load  10 down at x = 2.96
  point load  10 up at x = 3.14
  point load  10 down at x = 6

x runs from the left end. Loads and sag count as positive downward, support
forces upward, and couples clockwise. A positive bending moment is sagging (it
stretches the underside), and a negative one is hogging.

Step 1. Name the unknowns
=========================
  R_A  the upward force from support A
  M_A  the clockwise moment from support A
  C1   a constant of integration: EI times the slope at x = 0
  C2   a constant of integration: EI times the sag at x = 0

Step 2. Integrate from load to sag
==================================
A bracket switches on part way along: <x - a>^n is 0 left of a, and (x - a)^n
from a onward, so <x - a>^0 is a step from 0 to 1. To integrate one, raise its
power by 1 and divide by the new power. One that would be 0 on the whole beam is
left out.

Write the spread loads. Where one stops early, cancel it with an opposite one.
  load = 0

Integrate, and change the sign. Add a step for each support force, and take one
off for each point load.
  shear = R_A - 10 <x - 2.96>^0 + 10 <x - 3.14>^0 - 10 <x - 6>^0

Integrate. Add a step for each couple and each fixed support's moment.
  moment = R_A x + M_A - 10 <x - 2.96>^1 + 10 <x - 3.14>^1

Integrate, change the sign and add C1. EI is 1.
  EI slope = -0.5 R_A x^2 - M_A x + C1 + 5 <x - 2.96>^2 - 5 <x - 3.14>^2

Integrate, and add C2.
  EI sag = -(1/6) R_A x^3 - 0.5 M_A x^2 + C1 x + C2 + (5/3) <x - 2.96>^3
           - (5/3) <x - 3.14>^3

Step 3. Write one condition for each unknown
============================================
The forces balance, so shear = 0 just past x = 6.
  (1) R_A - 10 = 0

The turning effects balance, so moment = 0 just past x = 6.
  (2) 6 R_A + M_A - 1.8 = 0

Support A doesn't give, so EI sag = 0 at x = 0.
  (3) C2 = 0

Support A doesn't turn, so EI slope = 0 at x = 0.
  (4) C1 = 0

Step 4. Solve for the unknowns
==============================
Take the condition with the fewest unknowns left. Rearrange it for one of them,
put that into the other conditions, and repeat.

  (1) says R_A - 10 = 0
    so R_A = 10

  (2) becomes M_A + 58.2 = 0
    so M_A = -58.2

  (3) says C2 = 0

  (4) says C1 = 0

Step 5. Put the values in, one stretch at a time
================================================
Multiply out the brackets that are switched on, and divide slope and sag by EI.

From x = 0 to 2.96:
  load   = 0
  shear  = 10
  moment = 10 x - 58.2
  slope  = -5 x^2 + 58.2 x
  sag    = -(5/3) x^3 + 29.1 x^2

From x = 2.96 to 3.14:
  load   = 0
  shear  = 0
  moment = -28.6
  slope  = 28.6 x + 43.808
  sag    = 14.3 x^2 + 43.808 x - 405224/9375

From x = 3.14 to 6:
  load   = 0
  shear  = 10
  moment = 10 x - 60
  slope  = -5 x^2 + 60 x - 5.49
  sag    = -(5/3) x^3 + 30 x^2 - 5.49 x + 8.37468

Diagrams
========
                                   10 ^
                                     v 10                       10 v
       =============================================================
       #
       A
       0                                                           6

       ^ pin   O roller   # fixed   Z spring   o hinge   @ couple

Shear
   10 |##############################  #############################
    9 |##############################  #############################
    8 |##############################  #############################
    7 |##############################  #############################
    6 |##############################  #############################
    5 |##############################  #############################
    4 |##############################  #############################
    3 |##############################  #############################
    2 |##############################  #############################
    1 |##############################  #############################
    0 |-------------------------------------------------------------
       A

Bending moment (sagging above the line)
    0 |-------------------------------------------------------------
   -5 |##########################################################
  -10 |#####################################################
  -15 |################################################
  -20 |###########################################
  -25 |######################################
  -30 |#################################
  -35 |##########################
  -40 |#####################
  -45 |################
  -50 |###########
  -55 |######
  -60 |#
       A

Sag (downward)
    0 |**********---------------------------------------------------
   50 |          *******
  100 |                 ******
  150 |                       ****
  200 |                           ****
  250 |                               ****
  300 |                                   ***
  350 |                                      ***
  400 |                                         ****
  450 |                                             ***
  500 |                                                ***
  550 |                                                   ***
  600 |                                                      **
  650 |                                                        ***
  700 |                                                           **
       A

Support forces
==============
  A at x = 0  10 up
              and a moment of 58.2 anticlockwise

Check by plain statics, with turning effects taken about the left end:
  loads, down              10
  supports, up             10
  loads, clockwise         58.2
  supports, anticlockwise  58.2

Peaks
=====
  positive shear  10
                    all the way from x = 0 to 2.96
                    and all the way from x = 3.14 to 6
  negative shear  none
  sagging moment  none
  hogging moment  58.2
                    at x = 0
  sag             695.43468
                    at x = 6
  lift            none

A number that's given as a range is irrational, and is sure to lie within it.

Where bending is greatest
=========================
  hogging  58.2
             at x = 0

Where bending changes sign
==========================
  Nowhere.
