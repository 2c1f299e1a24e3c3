units kN m
length 8
stiffness 5000
fixed at 0
roller at 8
point 5 at 3
ask at 0
