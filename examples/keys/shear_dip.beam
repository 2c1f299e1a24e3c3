length 6
stiffness 1
fixed at 0
point 10 at 2.96
point -10 at 3.14
point 10 at 6
