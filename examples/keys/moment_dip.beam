length 6
stiffness 1
pin at 0
roller at 6
point 9.6 at 3
couple -12 at 2.88
couple 12 at 3.14
