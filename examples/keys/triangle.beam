units kN m
length 6
stiffness 5000
modulus 0.00012
pin at 0
roller at 6
spread 0 to 4 from 0 to 6
