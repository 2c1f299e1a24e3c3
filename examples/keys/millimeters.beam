units N mm
length 4200
stiffness 3.2e11
modulus 298000
pin at 0
roller at 4200
spread 1.2 from 0 to 4200
