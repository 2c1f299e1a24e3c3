units kN m
length 8
stiffness 5000
modulus 0.00016
fixed at 0
roller at 6
spread 4 from 0 to 8
point 3 at 8
ask at 3
limit 360
