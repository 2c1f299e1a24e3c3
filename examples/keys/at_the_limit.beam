units kN m
length 6
stiffness 2700
pin at 0
roller at 6
point 10 at 3
ask at 3
ask at 1
limit 360
