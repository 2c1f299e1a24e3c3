length 4
stiffness 1
modulus 2
fixed at 0
hinge at 1
roller at 4
limit 8
