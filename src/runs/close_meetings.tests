// Rows that could be for either of two meetings of the same teams.
import server/scenarios { write_file }
import ./tool { roundup, with_tool }

test "neither match of a double-header takes a row" with scenarios {
  ball = """
    competition: Winter Ball
    league: Pool
    teams: Ashford, Brill, Cowes
    P1 2027-01-02 13:00 Ashford v Brill
    P2 2027-01-02 18:00 Brill v Ashford
    P3 2027-01-03 13:00 Ashford v Cowes
    P4 2027-01-03 18:00 Brill v Cowes
    """
  list = """
    Date,Home,Away,Score
    2027-01-02,Ashford,Brill,4-3
    2027-01-02,Brill,Ashford,7-1
    2027-01-03,Ashford,Cowes,6-2
    2027-01-03,Brill,Cowes,0-1
    """

  with_tool([], () => {
    write_file("ball.txt", ball)
    expect roundup("ball.txt --today 2027-01-04 --watched P1,P3,P4 --published -", list) == """
      Winter Ball, as of Mon 2027-01-04

      New results
        P3  Sun 2027-01-03 13:00  Pool  Ashford 6-2 Cowes
        P4  Sun 2027-01-03 18:00  Pool  Brill 0-1 Cowes

      Pool
        #  Team     P  W  D  L  F  A  GD  Pts
        1  Ashford  1  1  0  0  6  2  +4    3
        2  Cowes    2  1  0  1  3  6  -3    3
        3  Brill    1  0  0  1  0  1  -1    0
        Leaves out 2 matches so far.

      Watch in this order
        1.  P2  Sat 2027-01-02 18:00  Pool  Brill v Ashford

      Waiting
        P1  Sat 2027-01-02 13:00  Pool  Ashford v Brill  no result yet

      """
  })
}

test "a game that's been watched doesn't show the score of the next one" with scenarios {
  series = """
    competition: Play-off
    series: Final
    G1 2027-01-02 Ashford v Brill
    G2 2027-01-04 Brill v Ashford
    G3 2027-01-06 Ashford v Brill
    """

  with_tool([], () => {
    write_file("series.txt", series)
    write_file("list.csv", "date,home,away,score\n2027-01-0{each(3, 4)},Brill,Ashford,7-0")
    command = "series.txt --today 2027-01-05 --watched G1"
    without_list = roundup(command)
    expect without_list.contains("Ashford v Brill  no result yet")
    expect roundup("{command} --published list.csv") == without_list
  })
}

const close_meetings = """
  competition: Cup
  league: Pool
  teams: Ashford, Brill
  L1 2027-01-02 Ashford v Brill
  L2 2027-01-03 Ashford v Brill
  two legs: Semi 1
  S1 2027-01-02 Cowes v Deal
  S2 2027-01-05 Deal v Cowes
  two legs: Semi 2
  T1 2027-01-02 Ely v Frome
  T2 2027-01-05 Frome v Ely
  """

test "a row that's near two legs goes to neither, and only to one once its date is put right"
    with scenarios {
  list = """
    date,home,away,score
    2027-01-01,Ashford,Brill,1-0
    2027-01-02,Ashford,Brill,4-4
    2027-01-04,Cowes,Deal,3-1
    2027-01-04,Ely,Frome,2-0
    """
  moved = close_meetings
    .replace("L1 2027-01-02", "L1 2027-01-01")
    .replace("L2 2027-01-03", "L2 2027-01-02")
    .replace("S1 2027-01-02", "S1 2027-01-04")

  with_tool([], () => {
    write_file("cup.txt", close_meetings)
    write_file("list.csv", list)
    write_file("mine.txt", "T1 2-0\n")
    expect roundup(
      "cup.txt --today 2027-01-04 --follow Ashford --published list.csv --results mine.txt"
    ) == """
      Cup, as of Mon 2027-01-04

      New results
        T1  Sat 2027-01-02  Semi 2, first leg  Ely 2-0 Frome

      Ties
        Semi 2: Ely 2-0 Frome on aggregate. Seen 1 of 2.

      Watch in this order
        1.  L1  Sat 2027-01-02  Pool  Ashford v Brill
        2.  L2  Sun 2027-01-03  Pool  Ashford v Brill

      Waiting
        S1  Sat 2027-01-02  Semi 1, first leg  Cowes v Deal  no result yet

      Coming up
        S2  Tue 2027-01-05  Semi 1, second leg  Deal v Cowes
        T2  Tue 2027-01-05  Semi 2, second leg  Frome v Ely

      """

    // L1 took Saturday's row, which is now L2's.
    write_file("moved.txt", moved)
    write_file("monday.csv", "date,home,away,score\n2027-01-04,Cowes,Deal,3-1\n")
    expect roundup("moved.txt --today 2027-01-04 --watched L1 --published monday.csv") == """
      Cup, as of Mon 2027-01-04

      New results
        S1  Mon 2027-01-04  Semi 1, first leg  Cowes 3-1 Deal

      Ties
        Semi 1: Cowes 3-1 Deal on aggregate. Seen 1 of 2.

      Watch in this order
        1.  L2  Sat 2027-01-02  Pool  Ashford v Brill

      Waiting
        L1  Fri 2027-01-01  Pool  Ashford v Brill  no result yet

      Coming up
        S2  Tue 2027-01-05  Semi 1, second leg  Deal v Cowes
        T2  Tue 2027-01-05  Semi 2, second leg  Frome v Ely

      """
  })
}
