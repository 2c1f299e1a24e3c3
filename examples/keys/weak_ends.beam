units kN m
length 6
stiffness 5000
pin at 0
roller at 6
spread 2 from 0 to 6
modulus 0.0004
modulus 0.0008 from 2 to 4
