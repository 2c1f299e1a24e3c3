length 4
stiffness 1
fixed at 0
roller at 4
spread 1 from 0 to 4
limit 2.884905
