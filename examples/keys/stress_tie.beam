length 4
stiffness 1
modulus 3
modulus 1 from 0 to 1
pin at 0
roller at 4
couple 8 at 1
