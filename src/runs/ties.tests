// How ties are settled, and what waits for them.
import server/scenarios
import ./tool { roundup, with_tool }

test "a final waits for a series and a replay, and a game that wasn't needed is dropped"
    with scenarios {
  file = """
    competition: Winter Cup
    series: Semi 1
    G1 2027-01-02 19:45 Ashford v Brill
    G2 2027-01-04 Brill v Ashford
    G3 2027-01-06 Ashford v Brill
    knockout with replay: Semi 2
    R1 2027-01-02 15:00 Cowes v Deal
    R2 2027-01-05 Deal v Cowes
    knockout: Third place
    T 2027-01-09 loser of Semi 1 v loser of Semi 2
    knockout: Final
    F 2027-01-10 winner of Semi 1 v winner of Semi 2
    """
  results = """
    G1 2-1
    G2 0-3
    R1 1-1
    R2 2-2 aet pens 4-2
    T 0-1
    F 1-0
    """

  with_tool([("cup.txt", file), ("r.txt", results)], () => {
    expect roundup("cup.txt --today 2027-01-11 --results r.txt --watched G1,F") == """
      Winter Cup, as of Mon 2027-01-11

      New results
        G1  Sat 2027-01-02 19:45  Semi 1, game 1  Ashford 2-1 Brill

      Ties
        Semi 1: Ashford 1-0 Brill in games. Seen 1 of 3.

      Watch in this order
        1.  R1  Sat 2027-01-02 15:00  Semi 2          Cowes v Deal
        2.  G2  Mon 2027-01-04        Semi 1, game 2  Brill v Ashford
        3.  R2  Tue 2027-01-05        Semi 2, replay  Deal v Cowes (if needed)
        4.  G3  Wed 2027-01-06        Semi 1, game 3  Ashford v Brill (if needed)
        5.  T   Sat 2027-01-09        Third place     loser of Semi 1 v loser of Semi 2

      Waiting
        F  Sun 2027-01-10  Final  winner of Semi 1 v winner of Semi 2  would reveal G2, G3, R1 and 1 more

      """

    expect roundup("cup.txt --today 2027-01-12 --watched G2,R1,R2") == """
      Winter Cup, as of Tue 2027-01-12

      New results
        R1  Sat 2027-01-02 15:00  Semi 2          Cowes 1-1 Deal
        G2  Mon 2027-01-04        Semi 1, game 2  Brill 0-3 Ashford
        R2  Tue 2027-01-05        Semi 2, replay  Deal 2-2 Cowes (aet, 4-2 on penalties)
        F   Sun 2027-01-10        Final           Ashford 1-0 Deal

      Ties
        Semi 1: Ashford 2-0 Brill in games. Won by Ashford.
        Semi 2: Won by Deal.
        Final: Won by Ashford.

      Watch in this order
        1.  T  Sat 2027-01-09  Third place  Brill v Cowes

      """
  })
}

test "away goals only settle a tie that goes by them" with scenarios {
  file = """
    competition: Shield
    two legs with away goals: Semi 1
    A1 2027-01-02 Ashford v Brill
    A2 2027-01-09 Brill v Ashford
    two legs: Semi 2
    B1 2027-01-03 Cowes v Deal
    B2 2027-01-10 Deal v Cowes
    knockout: Final
    F 2027-01-16 winner of Semi 1 v winner of Semi 2
    """

  with_tool([("cup.txt", file)], () => {
    results = "A1 2-1\nA2 1-0\nB1 2-1\nB2 1-0\n"
    expect roundup("cup.txt --today 2027-01-11 --results - --give-up-through 2027-01-10", results)
      == """
        Shield, as of Mon 2027-01-11

        New results
          A1  Sat 2027-01-02  Semi 1, first leg   Ashford 2-1 Brill
          B1  Sun 2027-01-03  Semi 2, first leg   Cowes 2-1 Deal
          A2  Sat 2027-01-09  Semi 1, second leg  Brill 1-0 Ashford
          B2  Sun 2027-01-10  Semi 2, second leg  Deal 1-0 Cowes

        Ties
          Semi 1: Ashford 2-2 Brill on aggregate. Won by Brill.
          Semi 2: Cowes 2-2 Deal on aggregate. The results name no winner. Is a shoot-out missing?

        Nothing to catch up on.

        Coming up
          F  Sat 2027-01-16  Final  Brill v winner of Semi 2

        """
  })
}
