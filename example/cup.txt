competition: Harbour Cup 2027

league: Group A
  teams: Ashford, Brill, Cowes
  A1 2027-01-02 15:00 Ashford v Brill
  A2 2027-01-05 19:45 Brill v Cowes
  A3 2027-01-09 15:00 Cowes v Ashford

two legs: Semi-final
  S1 2027-01-13 19:45 2nd in Group A v Deal
  S2 2027-01-16 15:00 Deal v 2nd in Group A

knockout: Final
  F 2027-01-23 17:30 1st in Group A v winner of Semi-final
