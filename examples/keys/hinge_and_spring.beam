units kN m
length 6
stiffness 1000
stiffness 2000 from 0 to 2
fixed at 0
hinge at 4
spring 100 at 6
point 6 at 5
