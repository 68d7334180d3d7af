// Teams that finish level in a league. head_to_head.tests has the leagues that go by that.
import server/scenarios
import ./tool { roundup, with_tool }

test "level teams share a position and don't go through, unless a tiebreak orders them"
    with scenarios {
  file = """
    competition: Plate
    league: Pool A
    teams: Ashford, Brill, Cowes
    points: 2 1 0
    P1 2027-01-02 Ashford v Brill
    P2 2027-01-03 Brill v Cowes
    P3 2027-01-04 Cowes v Ashford
    league: Pool B
    teams: Deal, Ely
    tiebreak: Ely, Deal
    Q1 2027-01-02 Deal v Ely
    Q2 2027-01-04 Ely v Deal
    knockout: Final
    F 2027-01-09 1st in Pool A v 1st in Pool B
    """

  with_tool([("cup.txt", file)], () => {
    results = "P1 1-1\nP2 2-0\nP3 0-2\nQ1 3-0\nQ2 1-0\n"
    expect roundup(
      "cup.txt --today 2027-01-05 --results - --watched P1,P2,P3 --give-up q1,q2",
      results,
    ) == """
      Plate, as of Tue 2027-01-05

      New results
        P1  Sat 2027-01-02  Pool A  Ashford 1-1 Brill
        Q1  Sat 2027-01-02  Pool B  Deal 3-0 Ely
        P2  Sun 2027-01-03  Pool A  Brill 2-0 Cowes
        P3  Mon 2027-01-04  Pool A  Cowes 0-2 Ashford
        Q2  Mon 2027-01-04  Pool B  Ely 1-0 Deal

      Pool A
        #  Team     P  W  D  L  F  A  GD  Pts
        1  Ashford  2  1  1  0  3  1  +2    3
        1  Brill    2  1  1  0  3  1  +2    3
        3  Cowes    2  0  0  2  0  4  -4    0
        Some teams are level. A `tiebreak:` line in the competition file would separate them.

      Pool B
        #  Team  P  W  D  L  F  A  GD  Pts
        1  Ely   2  1  0  1  1  3  -2    3
        2  Deal  2  1  0  1  3  1  +2    3

      Nothing to catch up on.

      Coming up
        F  Sat 2027-01-09  Final  1st in Pool A v Ely

      """
  })
}
