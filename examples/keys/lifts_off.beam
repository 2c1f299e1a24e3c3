length 8
stiffness 5000
modulus 0.0004
pin at 0
roller at 4
roller at 8
point 16 at 2
limit 1000
