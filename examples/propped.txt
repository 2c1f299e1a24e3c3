The beam
========
  length       8 m
  stiffness    5000 kN m^2 from x = 0 to 8
  support A    fixed at x = 0
  support B    roller at x = 6
  spread load  4 kN/m from x = 0 to 8
  point load   3 kN down at x = 8

x runs from the left end. Loads and sag count as positive downward, support
forces upward, and couples clockwise. A positive bending moment is sagging (it
stretches the underside), and a negative one is hogging.

Step 1. Name the unknowns
=========================
  R_A  the upward force from support A
  M_A  the clockwise moment from support A
  R_B  the upward force from support B
  C1   a constant of integration: EI times the slope at x = 0
  C2   a constant of integration: EI times the sag at x = 0

Step 2. Integrate from load to sag
==================================
A bracket switches on part way along: <x - a>^n is 0 left of a, and (x - a)^n
from a onward, so <x - a>^0 is a step from 0 to 1. To integrate one, raise its
power by 1 and divide by the new power. One that would be 0 on the whole beam is
left out.

Write the spread loads. Where one stops early, cancel it with an opposite one.
  load = 4

Integrate, and change the sign. Add a step for each support force, and take one
off for each point load.
  shear = -4 x + R_A + R_B <x - 6>^0 - 3 <x - 8>^0

Integrate. Add a step for each couple and each fixed support's moment.
  moment = -2 x^2 + R_A x + M_A + R_B <x - 6>^1

Integrate, change the sign and add C1. EI is 5000.
  EI slope = (2/3) x^3 - 0.5 R_A x^2 - M_A x + C1 - 0.5 R_B <x - 6>^2

Integrate, and add C2.
  EI sag = (1/6) x^4 - (1/6) R_A x^3 - 0.5 M_A x^2 + C1 x + C2
           - (1/6) R_B <x - 6>^3

Step 3. Write one condition for each unknown
============================================
The forces balance, so shear = 0 just past x = 8.
  (1) R_A + R_B - 35 = 0

The turning effects balance, so moment = 0 just past x = 8.
  (2) 8 R_A + M_A + 2 R_B - 128 = 0

Support A doesn't give, so EI sag = 0 at x = 0.
  (3) C2 = 0

Support A doesn't turn, so EI slope = 0 at x = 0.
  (4) C1 = 0

Support B doesn't give, so EI sag = 0 at x = 6.
  (5) -36 R_A - 18 M_A + 6 C1 + C2 + 216 = 0

Step 4. Solve for the unknowns
==============================
Take the condition with the fewest unknowns left. Rearrange it for one of them,
put that into the other conditions, and repeat.

  (3) says C2 = 0

  (4) says C1 = 0

  (1) says R_A + R_B - 35 = 0
    so R_A = -R_B + 35

  (2) becomes M_A - 6 R_B + 152 = 0
    so M_A = 6 R_B - 152

  (5) becomes -72 R_B + 1692 = 0
    so R_B = 23.5

Now work back up, putting in the values you know.
  M_A = 6 R_B - 152 = -11
  R_A = -R_B + 35 = 11.5

Step 5. Put the values in, one stretch at a time
================================================
Multiply out the brackets that are switched on, and divide slope and sag by EI.

From x = 0 to 6:
  load   = 4
  shear  = -4 x + 11.5
  moment = -2 x^2 + 11.5 x - 11
  slope  = (1/7500) x^3 - 0.00115 x^2 + 0.0022 x
  sag    = (1/30000) x^4 - (23/60000) x^3 + 0.0011 x^2

From x = 6 to 8:
  load   = 4
  shear  = -4 x + 35
  moment = -2 x^2 + 35 x - 152
  slope  = (1/7500) x^3 - 0.0035 x^2 + 0.0304 x - 0.0846
  sag    = (1/30000) x^4 - (7/6000) x^3 + 0.0152 x^2 - 0.0846 x + 0.1692

Diagrams
========
                                                                    3 v
          vvvvvvvvvvvvvvvvvvvvvvvvvvvvv 4 vvvvvvvvvvvvvvvvvvvvvvvvvvvvv
          =============================================================
          #                                            O
          A                                            B
          0                                            6              8

          ^ pin   O roller   # fixed   Z spring   o hinge   @ couple

Shear, in kN
      12 |#                                            #
      10 |#####                                        ####
       8 |#########                                    ########
       6 |#############                                ############
       4 |################                             ################
       2 |####################                         ################
       0 |-------------------------------------------------------------
      -2 |                        ######################
      -4 |                            ##################
      -6 |                               ###############
      -8 |                                   ###########
     -10 |                                       #######
     -12 |                                           ###
          A                                            B

Bending moment (sagging above the line), in kN m
       6 |                  ########
       4 |              #################
       2 |           ######################
       0 |-------------------------------------------------------------
      -2 |#########                           ######################
      -4 |#######                               #################
      -6 |#####                                  ##############
      -8 |###                                      ##########
     -10 |##                                        #######
     -12 |#                                           ####
     -14 |                                             #
          A                                            B

Sag (downward), in m
       0 |****-----------------------------------********--------------
  0.0005 |    ****                            ***        ***
   0.001 |        ***                      ***              **
  0.0015 |           ****              ****                   *
   0.002 |               ******  ******                        **
  0.0025 |                     **                                *
   0.003 |                                                        *
  0.0035 |                                                         **
   0.004 |                                                           *
  0.0045 |                                                            *
          A                                            B

Support forces
==============
  A at x = 0  11.5 kN up
              and a moment of 11 kN m anticlockwise
  B at x = 6  23.5 kN up

Check by plain statics, with turning effects taken about the left end:
  loads, down              35 kN
  supports, up             35 kN
  loads, clockwise         152 kN m
  supports, anticlockwise  152 kN m

Peaks
=====
  positive shear  11.5 kN
                    at x = 0
  negative shear  12.5 kN
                    just left of x = 6
  sagging moment  5.53125 kN m
                    at x = 2.875
  hogging moment  14 kN m
                    at x = 6
  sag             0.0044 m
                    at x = 8
  lift            between 0.0000690101 and 0.0000690102 m
                    at x between 5.760828 and 5.760829

A number that's given as a range is irrational, and is sure to lie within it.

Where bending is greatest
=========================
  hogging  14 kN m
             at x = 6

Span by span
============
Span A to B, from x = 0 to 6:
  positive shear  11.5 kN
                    at x = 0
  negative shear  12.5 kN
                    just left of x = 6
  sagging moment  5.53125 kN m
                    at x = 2.875
  hogging moment  14 kN m
                    at x = 6
  sag             between 0.00226019 and 0.00226020 m
                    at x between 2.864171 and 2.864172
  lift            between 0.0000690101 and 0.0000690102 m
                    at x between 5.760828 and 5.760829

Overhang right of B, from x = 6 to 8:
  positive shear  11 kN
                    just right of x = 6
  negative shear  none
  sagging moment  none
  hogging moment  14 kN m
                    at x = 6
  sag             0.0044 m
                    at x = 8
  lift            none

Where bending changes sign
==========================
  hogging to sagging  at x between 1.211983 and 1.211984
  sagging to hogging  at x between 4.538016 and 4.538017
