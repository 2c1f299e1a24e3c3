units kN m
length 6
stiffness 5000
modulus 0.0004
modulus 0.0006 from 0.5 to 5.5
pin at 0
roller at 6
spread 2 from 0 to 6
