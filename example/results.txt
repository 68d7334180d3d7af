A1 2-1
A2 3-0
A3 1-1
S1 1-0
S2 2-1 aet pens 3-4
