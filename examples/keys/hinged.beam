ask at 8
limit 200
length 12
stiffness 1000
roller at 2
fixed at 6
hinge at 8
spring 100 at 12
couple 8 at 3
point 6 at 10
ask at 0
ask at 6
