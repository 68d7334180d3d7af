Date,Home Team,Away Team,Score
02/01/2027,Ashford,Brill,2-1
05/01/2027,Brill,Cowes,3-0
09/01/2027,Cowes,Ashford,1-1
13/01/2027,Brill,Deal,1-0
16/01/2027,Deal,Brill,2-1 AET pens 3-4
