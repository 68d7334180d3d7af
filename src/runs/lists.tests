// Handing over a published list.
import server/scenarios { CommandResult, read_file_bytes, run_command, write_file }
import ./tool { roundup, with_tool }

const cup = """
  competition: Harbour Cup
  league: Group A
  teams: Ashford, Brill, Cowes
  A1 2027-01-02 Ashford v Brill
  A2 2027-01-05 Brill v Cowes
  A3 2027-01-09 Cowes v Ashford
  knockout: Semi-final
  S 2027-01-13 2nd in Group A v Deal
  knockout: Final
  F 2027-01-16 1st in Group A v winner of Semi-final
  """

test "a publisher's list is taken as it comes" with scenarios {
  league = """
    competition: Coast League
    league: Coast League
    teams: Ashford, Brill, Cowes, Deal Utd
    L1 2027-01-02 15:00 Ashford v Brill
    L2 2027-01-02 15:00 Cowes v Deal Utd
    L3 2027-01-09 15:00 Deal Utd v Brill
    L4 2027-01-09 15:00 Cowes v Ashford
    L5 2027-01-16 15:00 Brill v Cowes
    L6 2027-01-16 15:00 Ashford v Deal Utd
    alias: Deal Utd = Deal United, Deal
    """
  lines = [
    "\u{feff}Div,Date,Referee,HomeTeam,AwayTeam,FTHG,FTAG,HTHG,HTAG",
    "E0,02/01/2027,\"Hill, \"\"Jo\"\"\",Ashford,Brill,2,1,0,1",
    "E0,02/01/2027,Lee,COWES,Deal United,0,3,0,0",
    "E1,02/01/2027,Day,Ely,Frome,4,4,2,2",
    "",
    "E0,09/01/2027,Lee,\"Deal\", Brill ,1,1,1,0",
    "E0,09/01/2027,Day,Cowes,Ashford,5,0,2,0",
    "E0,16/01/2027,,Brill,Cowes,,,,",
    "",
  ]

  with_tool([("cup.txt", cup)], () => {
    write_file("league.txt", league)
    write_file("list.csv", lines.join("\r\n"))
    expect roundup(
      "league.txt --today 2027-01-10 --follow Ashford --watched L1 --published list.csv"
    ) == """
      Coast League, as of Sun 2027-01-10

      New results
        L1  Sat 2027-01-02 15:00  Coast League  Ashford 2-1 Brill
        L2  Sat 2027-01-02 15:00  Coast League  Cowes 0-3 Deal Utd
        L3  Sat 2027-01-09 15:00  Coast League  Deal Utd 1-1 Brill

      Coast League
        #  Team      P  W  D  L  F  A  GD  Pts
        1  Deal Utd  2  1  1  0  4  1  +3    4
        2  Ashford   1  1  0  0  2  1  +1    3
        3  Brill     2  0  1  1  2  3  -1    1
        4  Cowes     1  0  0  1  0  3  -3    0
        Leaves out 1 match so far.

      Watch in this order
        1.  L4  Sat 2027-01-09 15:00  Coast League  Cowes v Ashford

      Coming up
        L5  Sat 2027-01-16 15:00  Coast League  Brill v Cowes
        L6  Sat 2027-01-16 15:00  Coast League  Ashford v Deal Utd

      """
  })
}

const after_opener = """
  Harbour Cup, as of Sun 2027-01-17

  New results
    A1  Sat 2027-01-02  Group A  Ashford 2-1 Brill

  Group A
    #  Team     P  W  D  L  F  A  GD  Pts
    1  Ashford  1  1  0  0  2  1  +1    3
    2  Cowes    0  0  0  0  0  0   0    0
    3  Brill    1  0  0  1  1  2  -1    0
    Leaves out 2 matches so far.

  Watch in this order
    1.  A2  Tue 2027-01-05  Group A     Brill v Cowes
    2.  A3  Sat 2027-01-09  Group A     Cowes v Ashford
    3.  S   Wed 2027-01-13  Semi-final  2nd in Group A v Deal
    4.  F   Sat 2027-01-16  Final       1st in Group A v winner of Semi-final

  """

test "one list of a whole cup is enough, and needn't be given again" with scenarios {
  list = """
    home,score,away,date
    Deal,2 - 2 AET PENS 3 - 5,Ashford,2027-01-16
    Brill,0-1,Deal,2027-01-13
    Cowes,1-1,Ashford,2027-01-09
    Brill,3-0,Cowes,2027-01-05
    Ashford,2-1,Brill,2027-01-02
    """

  with_tool([("cup.txt", cup)], () => {
    write_file("list.csv", list)
    expect roundup("cup.txt --today 2027-01-17 --watched A1 --published list.csv") == after_opener
    expect roundup("cup.txt --today 2027-01-17 --watched A2,A3,S,F") == """
      Harbour Cup, as of Sun 2027-01-17

      New results
        A2  Tue 2027-01-05  Group A     Brill 3-0 Cowes
        A3  Sat 2027-01-09  Group A     Cowes 1-1 Ashford
        S   Wed 2027-01-13  Semi-final  Brill 0-1 Deal
        F   Sat 2027-01-16  Final       Ashford 2-2 Deal (aet, 5-3 on penalties)

      Ties
        Semi-final: Won by Deal.
        Final: Won by Ashford.

      Group A
        #  Team     P  W  D  L  F  A  GD  Pts
        1  Ashford  2  1  1  0  3  2  +1    4
        2  Brill    2  1  0  1  4  2  +2    3
        3  Cowes    2  0  1  1  1  4  -3    1

      Nothing to catch up on.

      """
  })
}

test "other rows for the hidden matches, even broken ones, change nothing" with scenarios {
  lines = [
    "home,score,away,date",
    "\"Cowes,1-0,Ashford,2027-01-16",
    "Ashford,abandoned,Deal,2027-01-13",
    "Cowes,4-0,Ashford,2027-01-09",
    "Brill,0-2,Cowes,2027-01-05",
    "Ashford,2-1,Brill,2027-01-02",
    "Ashford,9-9,Brill,2026-01-02",
    "Ashford,7-0,Brill,2027-02-30",
    "Ashford,\u{1b}[2J",
  ]

  with_tool([("cup.txt", cup)], () => {
    write_file("list.csv", lines.join("\n"))
    expect roundup("cup.txt --today 2027-01-17 --watched A1 --published list.csv") == after_opener
  })
}

test "a row corrects a row, but not a result by id until that's taken back" with scenarios {
  list = """
    date,home_team,away_team,home_score,away_score
    2027-01-02,Ashford,Brill,2,1
    2027-01-05,Brill,Cowes,3,0
    2027-01-09,Cowes,Ashford,1,1
    2027-01-13,Brill,Deal,1,1
    2027-01-16,Brill,Ashford,3,1
    """
  second = """
    date,home_team,away_team,home_score,away_score
    2027-01-02,Ashford,Brill,,
    2027-01-05,Brill,Cowes,5,0
    2027-01-09,Cowes,Ashford,1,1
    2027-01-13,Brill,Deal,1,1
    """
  third = """
    date,home_team,away_team,home_score,away_score
    2027-01-05,Brill,Cowes,4,0
    """

  with_tool([("cup.txt", cup)], () => {
    write_file("list.csv", list)
    write_file("mine.txt", "S 1-1 pens 4-2\nA3 0-0\n")
    expect roundup(
      "cup.txt --today 2027-01-17 --give-up-through 2027-01-17 --published list.csv --results mine.txt"
    ) == """
      Harbour Cup, as of Sun 2027-01-17

      New results
        A1  Sat 2027-01-02  Group A     Ashford 2-1 Brill
        A2  Tue 2027-01-05  Group A     Brill 3-0 Cowes
        A3  Sat 2027-01-09  Group A     Cowes 0-0 Ashford
        S   Wed 2027-01-13  Semi-final  Brill 1-1 Deal (4-2 on penalties)
        F   Sat 2027-01-16  Final       Ashford 1-3 Brill

      Ties
        Semi-final: Won by Brill.
        Final: Won by Brill.

      Group A
        #  Team     P  W  D  L  F  A  GD  Pts
        1  Ashford  2  1  1  0  2  1  +1    4
        2  Brill    2  1  0  1  4  2  +2    3
        3  Cowes    2  0  1  1  0  3  -3    1

      Nothing to catch up on.

      """

    write_file("second.csv", second)
    write_file("third.csv", third)
    write_file("undo.txt", "A3 none\n")
    expect roundup(
      "cup.txt --today 2027-01-18 --published second.csv --published third.csv --results undo.txt"
    ) == """
      Harbour Cup, as of Mon 2027-01-18

      New results
        A2  Tue 2027-01-05  Group A  Brill 4-0 Cowes    (corrected)
        A3  Sat 2027-01-09  Group A  Cowes 1-1 Ashford  (corrected)

      Group A
        #  Team     P  W  D  L  F  A  GD  Pts
        1  Ashford  2  1  1  0  3  2  +1    4
        2  Brill    2  1  0  1  5  2  +3    3
        3  Cowes    2  0  1  1  1  5  -4    1

      Nothing to catch up on.

      """
  })
}

test "a list that lacks a column is refused without being quoted, and changes nothing"
    with scenarios {
  with_tool([("cup.txt", cup)], () => {
    write_file("list.csv", "Ashford,Brill,2-1\nBrill,Cowes,3-0\n")
    expect run_command("cup.txt --today 2027-01-17 --published list.csv --watched A1")
      == CommandResult { exit_code: 1, stderr: "scores: the published list has no date column\n" }
    expect run_command("cup.txt --published missing")
      == CommandResult { exit_code: 1, stderr: "scores: missing: no such file or folder\n" }
    expect read_file_bytes("scores.memory") is none
  })
}

test "a final's row isn't shown for a team that a correction puts there" with scenarios {
  rows = "date,home,away,score\n2027-01-13,Brill,Deal,1-0\n2027-01-16,Brill,Ashford,3-1"
  with_tool([("cup.txt", cup)], () => {
    write_file("group", "A1 2-1\nA2 3-0\nA3 1-1")
    command = "cup.txt --today 2027-01-17 --give-up-through 2027-01-17"
    expect roundup("{command} -r group --published -", rows).contains("Ashford 1-3 Brill")
    expect roundup("{command} -r -", "S 0-1").contains("Ashford v Deal  no result yet")
    expect roundup("{command} -r -", "S 1-0").contains("Ashford 1-3 Brill\n")
  })
}
