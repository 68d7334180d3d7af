// Rows that are dated a day or two from their match.
import server/scenarios { write_file }
import ../samples { league_file }
import ./tool { roundup, with_tool }

test "a match takes a row that's up to two days out, and keeps its own date" with scenarios {
  list = """
    Date,HomeTeam,AwayTeam,FTHG,FTAG
    31/12/2026,Cowes,Deal,0,3
    04/01/2027,Ashford,Brill,2,1
    06/01/2027,Deal,Brill,4,4
    12/01/2027,Cowes,Ashford,5,0
    15/01/2027,Brill,Cowes,1,1
    17/01/2027,Ashford,Deal,3,2
    """

  with_tool([("league.txt", league_file)], () => {
    write_file("list.csv", list)
    expect roundup(
      "league.txt --today 2027-01-20 --follow Ashford --watched L1,L4 --published list.csv"
    ) == """
      Coast League, as of Wed 2027-01-20

      New results
        L1  Sat 2027-01-02 15:00  Coast League  Ashford 2-1 Brill
        L2  Sat 2027-01-02 15:00  Coast League  Cowes 0-3 Deal
        L5  Sat 2027-01-16 15:00  Coast League  Brill 1-1 Cowes

      Coast League
        #  Team     P  W  D  L  F  A  GD  Pts
        1  Deal     1  1  0  0  3  0  +3    3
        2  Ashford  1  1  0  0  2  1  +1    3
        3  Brill    2  0  1  1  2  3  -1    1
        4  Cowes    2  0  1  1  1  4  -3    1
        Leaves out 3 matches so far.

      Watch in this order
        1.  L6  Sat 2027-01-16 15:00  Coast League  Ashford v Deal

      Waiting
        L3  Sat 2027-01-09 15:00  Coast League  Deal v Brill     no result yet
        L4  Sat 2027-01-09 15:00  Coast League  Cowes v Ashford  no result yet

      """

    expect roundup("league.txt --today 2027-01-21 --watched L6") == """
      Coast League, as of Thu 2027-01-21

      New results
        L6  Sat 2027-01-16 15:00  Coast League  Ashford 3-2 Deal

      Coast League
        #  Team     P  W  D  L  F  A  GD  Pts
        1  Ashford  2  2  0  0  5  3  +2    6
        2  Deal     2  1  0  1  5  3  +2    3
        3  Brill    2  0  1  1  2  3  -1    1
        4  Cowes    2  0  1  1  1  4  -3    1
        Leaves out 2 matches so far.

      Nothing to catch up on.

      Waiting
        L3  Sat 2027-01-09 15:00  Coast League  Deal v Brill     no result yet
        L4  Sat 2027-01-09 15:00  Coast League  Cowes v Ashford  no result yet

      """
  })
}

test "the nearest row with a score counts in any list, and corrects a past run's" with scenarios {
  one = """
    date,home,away,score
    2027-01-02,Ashford,Brill,2-1
    2027-01-01,Cowes,Deal,0-3
    2027-01-04,Cowes,Deal,7-7
    2027-01-10,Deal,Brill,6-0
    2027-01-08,Deal,Brill,1-0
    2027-01-09,Cowes,Ashford,P-P
    2027-01-11,Cowes,Ashford,2-2
    2027-01-14,Brill,Cowes,8-0
    """
  two = """
    date,home,away,score
    2027-01-03,Ashford,Brill,9-9
    2027-01-18,Cowes,Brill,1-4
    2027-01-19,Ashford,Deal,3-2
    """
  three = """
    date,home,away,score
    2027-01-04,Ashford,Brill,3-1
    2027-01-05,Cowes,Deal,5-5
    2027-01-17,Ashford,Deal,3-2
    """

  with_tool([("league.txt", league_file)], () => {
    write_file("one.csv", one)
    write_file("two.csv", two)
    expect roundup(
      "league.txt --today 2027-01-20 --give-up-through 2027-01-20 --published one.csv --published two.csv"
    ) == """
      Coast League, as of Wed 2027-01-20

      New results
        L1  Sat 2027-01-02 15:00  Coast League  Ashford 2-1 Brill
        L2  Sat 2027-01-02 15:00  Coast League  Cowes 0-3 Deal
        L3  Sat 2027-01-09 15:00  Coast League  Deal 1-0 Brill
        L4  Sat 2027-01-09 15:00  Coast League  Cowes 2-2 Ashford
        L5  Sat 2027-01-16 15:00  Coast League  Brill 4-1 Cowes

      Coast League
        #  Team     P  W  D  L  F  A  GD  Pts
        1  Deal     2  2  0  0  4  0  +4    6
        2  Ashford  2  1  1  0  4  3  +1    4
        3  Brill    3  1  0  2  5  4  +1    3
        4  Cowes    3  0  1  2  3  9  -6    1
        Leaves out 1 match so far.

      Nothing to catch up on.

      Waiting
        L6  Sat 2027-01-16 15:00  Coast League  Ashford v Deal  no result yet

      """

    write_file("mine.txt", "L6 0-0\n")
    write_file("three.csv", three)
    expect roundup("league.txt --today 2027-01-21 --results mine.txt --published three.csv") == """
      Coast League, as of Thu 2027-01-21

      New results
        L1  Sat 2027-01-02 15:00  Coast League  Ashford 3-1 Brill  (corrected)
        L6  Sat 2027-01-16 15:00  Coast League  Ashford 0-0 Deal

      Coast League
        #  Team     P  W  D  L  F  A  GD  Pts
        1  Deal     3  2  1  0  4  0  +4    7
        2  Ashford  3  1  2  0  5  3  +2    5
        3  Brill    3  1  0  2  5  5   0    3
        4  Cowes    3  0  1  2  3  9  -6    1

      Nothing to catch up on.

      """
  })
}

test "each round of a cup takes a row that's out, and stays hidden until it's watched"
    with scenarios {
  cup = """
    competition: Harbour Cup
    knockout: Semi-final 1
    S1 2027-02-20 Ashford v Brill
    knockout: Semi-final 2
    S2 2027-02-20 Cowes v Deal
    knockout: Final
    F 2027-02-27 winner of Semi-final 1 v winner of Semi-final 2
    alias: Deal = Deal Town
    """
  list = """
    date,home,away,score
    01/03/2027,Deal Town,Ashford,2-2 aet pens 3-5
    21/02/2027,Cowes,Deal Town,0-1
    19/02/2027,Ashford,Brill,2-0
    """

  with_tool([("league.txt", league_file)], () => {
    write_file("cup.txt", cup)
    write_file("list.csv", list)
    expect roundup("cup.txt --today 2027-03-02 --watched S1 --published list.csv") == """
      Harbour Cup, as of Tue 2027-03-02

      New results
        S1  Sat 2027-02-20  Semi-final 1  Ashford 2-0 Brill

      Ties
        Semi-final 1: Won by Ashford.

      Watch in this order
        1.  S2  Sat 2027-02-20  Semi-final 2  Cowes v Deal
        2.  F   Sat 2027-02-27  Final         Ashford v winner of Semi-final 2

      """

    expect roundup("cup.txt --today 2027-03-03 --watched S2,F") == """
      Harbour Cup, as of Wed 2027-03-03

      New results
        S2  Sat 2027-02-20  Semi-final 2  Cowes 0-1 Deal
        F   Sat 2027-02-27  Final         Ashford 2-2 Deal (aet, 5-3 on penalties)

      Ties
        Semi-final 2: Won by Deal.
        Final: Won by Ashford.

      Nothing to catch up on.

      """
  })
}
