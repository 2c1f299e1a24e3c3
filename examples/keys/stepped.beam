units kN m
length 6
stiffness 5000
modulus 0.0002 from 2 to 6
modulus 0.0005 from 0 to 2
pin at 0
roller at 6
point 12 at 2
