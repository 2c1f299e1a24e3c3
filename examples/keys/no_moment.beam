length 10
stiffness 1
fixed at 10
couple 4 at 0
point 2 at 0
point -2 at 2
point 3 at 4
point -6 at 5
point 6 at 6
