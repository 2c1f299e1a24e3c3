units kN m
length 14
stiffness 4000
roller at 14
hinge at 12
spring 500 at 10
hinge at 8
fixed at 6
hinge at 4
roller at 2
pin at 0
point 6 at 3
point -4 at 9
point -20 at 7
limit 1.5
