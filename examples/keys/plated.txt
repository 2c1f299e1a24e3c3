The beam
========
  length       6 m
  stiffness    5000 kN m^2 from x = 0 to 6
  modulus      0.0004 m^3 from x = 0 to 0.5
  modulus      0.0006 m^3 from x = 0.5 to 5.5
  modulus      0.0004 m^3 from x = 5.5 to 6
  support A    pin at x = 0
  support B    roller at x = 6
  spread load  2 kN/m from x = 0 to 6

x runs from the left end. Loads and sag count as positive downward, support
forces upward, and couples clockwise. A positive bending moment is sagging (it
stretches the underside), and a negative one is hogging.

Step 1. Name the unknowns
=========================
  R_A  the upward force from support A
  R_B  the upward force from support B
  C1   a constant of integration: EI times the slope at x = 0
  C2   a constant of integration: EI times the sag at x = 0

Step 2. Integrate from load to sag
==================================
A bracket switches on part way along: <x - a>^n is 0 left of a, and (x - a)^n
from a onward, so <x - a>^0 is a step from 0 to 1. To integrate one, raise its
power by 1 and divide by the new power. One that would be 0 on the whole beam is
left out.

Write the spread loads. Where one stops early, cancel it with an opposite one.
  load = 2

Integrate, and change the sign. Add a step for each support force, and take one
off for each point load.
  shear = -2 x + R_A + R_B <x - 6>^0

Integrate. Add a step for each couple and each fixed support's moment.
  moment = -x^2 + R_A x

Integrate, change the sign and add C1. EI is 5000.
  EI slope = (1/3) x^3 - 0.5 R_A x^2 + C1

Integrate, and add C2.
  EI sag = (1/12) x^4 - (1/6) R_A x^3 + C1 x + C2

Step 3. Write one condition for each unknown
============================================
The forces balance, so shear = 0 just past x = 6.
  (1) R_A + R_B - 12 = 0

The turning effects balance, so moment = 0 just past x = 6.
  (2) 6 R_A - 36 = 0

Support A doesn't give, so EI sag = 0 at x = 0.
  (3) C2 = 0

Support B doesn't give, so EI sag = 0 at x = 6.
  (4) -36 R_A + 6 C1 + C2 + 108 = 0

Step 4. Solve for the unknowns
==============================
Take the condition with the fewest unknowns left. Rearrange it for one of them,
put that into the other conditions, and repeat.

  (2) says 6 R_A - 36 = 0
    so R_A = 6

  (1) becomes R_B - 6 = 0
    so R_B = 6

  (3) says C2 = 0

  (4) becomes 6 C1 - 108 = 0
    so C1 = 18

Step 5. Put the values in, one stretch at a time
================================================
Multiply out the brackets that are switched on, and divide slope and sag by EI.

From x = 0 to 6:
  load   = 2
  shear  = -2 x + 6
  moment = -x^2 + 6 x
  slope  = (1/15000) x^3 - 0.0006 x^2 + 0.0036
  sag    = (1/60000) x^4 - 0.0002 x^3 + 0.0036 x

Diagrams
========
          vvvvvvvvvvvvvvvvvvvvvvvvvvvvv 2 vvvvvvvvvvvvvvvvvvvvvvvvvvvvv
          =============================================================
          ^                                                           O
          A                                                           B
          0                                                           6

          ^ pin   O roller   # fixed   Z spring   o hinge   @ couple

Shear, in kN
       6 |###
       5 |########
       4 |#############
       3 |##################
       2 |#######################
       1 |############################
       0 |-------------------------------------------------------------
      -1 |                                 ############################
      -2 |                                      #######################
      -3 |                                           ##################
      -4 |                                                #############
      -5 |                                                     ########
      -6 |                                                          ###
          A                                                           B

Bending moment (sagging above the line), in kN m
       9 |                       ###############
       8 |                  #########################
       7 |               ###############################
       6 |            #####################################
       5 |         ###########################################
       4 |       ###############################################
       3 |     ###################################################
       2 |   #######################################################
       1 | ###########################################################
       0 |-------------------------------------------------------------
          A                                                           B

Sag (downward), in m
       0 |*-----------------------------------------------------------*
  0.0005 | **                                                       **
   0.001 |   *                                                     *
  0.0015 |    *                                                   *
   0.002 |     **                                               **
  0.0025 |       *                                             *
   0.003 |        **                                         **
  0.0035 |          **                                     **
   0.004 |            *                                   *
  0.0045 |             **                               **
   0.005 |               **                           **
  0.0055 |                 ***                     ***
   0.006 |                    ***               ***
  0.0065 |                       ******* *******
   0.007 |                              *
          A                                                           B

Support forces
==============
  A at x = 0  6 kN up
  B at x = 6  6 kN up

Check by plain statics, with turning effects taken about the left end:
  loads, down              12 kN
  supports, up             12 kN
  loads, clockwise         36 kN m
  supports, anticlockwise  36 kN m

Peaks
=====
  positive shear  6 kN
                    at x = 0
  negative shear  6 kN
                    at x = 6
  sagging moment  9 kN m
                    at x = 3
  hogging moment  none
  sag             0.00675 m
                    at x = 3
  lift            none

A number that's given as a range is irrational, and is sure to lie within it.

Where bending is greatest
=========================
  sagging  9 kN m
             at x = 3

Greatest bending stress
=======================
  sagging  15000 kN/m^2
             at x = 3

Where bending changes sign
==========================
  Nowhere.
