units kN m
length 6
stiffness 2e4
pin at 0
roller at 6
point 12 at 10/3
