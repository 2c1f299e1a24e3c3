units kN m
length 12
stiffness 2400
pin at 0
roller at 8
roller at 12
spread 3 from 0 to 12
point 40 at 10
limit 360
