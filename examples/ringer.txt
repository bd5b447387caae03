# The cross of thirteen that a game of Ringer starts with, in a small ring.
title The Ringer's Cross
ring 500

shooter taw -130 -240 19
marble king 0 0
marble n1 0 40
marble n2 0 80
marble n3 0 120
marble e1 40 0
marble e2 80 0
marble e3 120 0
marble s1 0 -40
marble s2 0 -80
marble s3 0 -120
marble w1 -40 0
marble w2 -80 0
marble w3 -120 0

out n3 e2
stay king
