# A balcony joist: built into a wall, resting on a post, and overhanging it.
units kN m
length 8
stiffness 5000

fixed at 0
roller at 6

spread 4 from 0 to 8
point 3 at 8
