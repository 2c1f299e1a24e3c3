length 4
stiffness 1
modulus 3
fixed at 0
fixed at 4
point 10 at 2
