# A footbridge with a hinge, a stiffer length over the pier and a far end that gives.
units kN m
length 18
stiffness 30000
stiffness 60000 from 4 to 8
modulus 0.001
modulus 0.0016 from 4 to 8

pin at 0
roller at 6
hinge at 8
roller at 13
spring 4000 at 18

spread 0 to 6 from 0 to 6
point 20 at 10
couple 15 at 16

ask at 8
limit 360
