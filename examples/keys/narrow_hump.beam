length 6
stiffness 1
pin at 0
roller at 6
point 15 at 3
couple 30 at 2.98
couple -30 at 2.99
