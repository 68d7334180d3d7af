// Runs the real command on lists whose rows are a day or two out.
import server/scenarios { run_command, write_file }
import ./tool { roundup, with_tool }

const league = """
  competition: Coast League
  league: Coast League
  teams: Ashford, Brill, Cowes, Deal
  L1 2027-01-02 15:00 Ashford v Brill
  L2 2027-01-02 15:00 Cowes v Deal
  L3 2027-01-09 15:00 Deal v Brill
  L4 2027-01-09 15:00 Cowes v Ashford
  L5 2027-01-16 15:00 Brill v Cowes
  L6 2027-01-16 15:00 Ashford v Deal
  """

test "a match takes a row that's up to two days out, and keeps its own date" with scenarios {
  list = """
    Date,HomeTeam,AwayTeam,FTHG,FTAG
    31/12/2026,Cowes,Deal,0,3
    04/01/2027,Ashford,Brill,2,1
    06/01/2027,Deal,Brill,4,4
    12/01/2027,Cowes,Ashford,5,0
    15/01/2027,Brill,Cowes,1,1
    17/01/2027,Ashford,Deal,3,2
    """

  with_tool([("league.txt", league)], () => {
    write_file("list.csv", list)
    expect roundup(
      "league.txt --today 2027-01-20 --follow Ashford --watched L1,L4 --published list.csv"
    ) == """
      Coast League, as of Wed 2027-01-20

      New results
        L1  Sat 2027-01-02 15:00  Coast League  Ashford 2-1 Brill
        L2  Sat 2027-01-02 15:00  Coast League  Cowes 0-3 Deal
        L5  Sat 2027-01-16 15:00  Coast League  Brill 1-1 Cowes

      Coast League
        #  Team     P  W  D  L  F  A  GD  Pts
        1  Deal     1  1  0  0  3  0  +3    3
        2  Ashford  1  1  0  0  2  1  +1    3
        3  Brill    2  0  1  1  2  3  -1    1
        4  Cowes    2  0  1  1  1  4  -3    1
        Leaves out 3 matches so far.

      Watch in this order
        1.  L6  Sat 2027-01-16 15:00  Coast League  Ashford v Deal

      Waiting
        L3  Sat 2027-01-09 15:00  Coast League  Deal v Brill     no result yet
        L4  Sat 2027-01-09 15:00  Coast League  Cowes v Ashford  no result yet

      """

    expect roundup("league.txt --today 2027-01-21 --watched L6") == """
      Coast League, as of Thu 2027-01-21

      New results
        L6  Sat 2027-01-16 15:00  Coast League  Ashford 3-2 Deal

      Coast League
        #  Team     P  W  D  L  F  A  GD  Pts
        1  Ashford  2  2  0  0  5  3  +2    6
        2  Deal     2  1  0  1  5  3  +2    3
        3  Brill    2  0  1  1  2  3  -1    1
        4  Cowes    2  0  1  1  1  4  -3    1
        Leaves out 2 matches so far.

      Nothing to catch up on.

      Waiting
        L3  Sat 2027-01-09 15:00  Coast League  Deal v Brill     no result yet
        L4  Sat 2027-01-09 15:00  Coast League  Cowes v Ashford  no result yet

      """
  })
}

test "the nearest row with a score counts in any list, and corrects a past run's" with scenarios {
  one = """
    date,home,away,score
    2027-01-02,Ashford,Brill,2-1
    2027-01-01,Cowes,Deal,0-3
    2027-01-04,Cowes,Deal,7-7
    2027-01-10,Deal,Brill,6-0
    2027-01-08,Deal,Brill,1-0
    2027-01-09,Cowes,Ashford,P-P
    2027-01-11,Cowes,Ashford,2-2
    2027-01-14,Brill,Cowes,8-0
    """
  two = """
    date,home,away,score
    2027-01-03,Ashford,Brill,9-9
    2027-01-18,Cowes,Brill,1-4
    2027-01-19,Ashford,Deal,3-2
    """
  three = """
    date,home,away,score
    2027-01-04,Ashford,Brill,3-1
    2027-01-05,Cowes,Deal,5-5
    2027-01-17,Ashford,Deal,3-2
    """

  with_tool([("league.txt", league)], () => {
    write_file("one.csv", one)
    write_file("two.csv", two)
    expect roundup(
      "league.txt --today 2027-01-20 --give-up-through 2027-01-20 --published one.csv --published two.csv"
    ) == """
      Coast League, as of Wed 2027-01-20

      New results
        L1  Sat 2027-01-02 15:00  Coast League  Ashford 2-1 Brill
        L2  Sat 2027-01-02 15:00  Coast League  Cowes 0-3 Deal
        L3  Sat 2027-01-09 15:00  Coast League  Deal 1-0 Brill
        L4  Sat 2027-01-09 15:00  Coast League  Cowes 2-2 Ashford
        L5  Sat 2027-01-16 15:00  Coast League  Brill 4-1 Cowes

      Coast League
        #  Team     P  W  D  L  F  A  GD  Pts
        1  Deal     2  2  0  0  4  0  +4    6
        2  Ashford  2  1  1  0  4  3  +1    4
        3  Brill    3  1  0  2  5  4  +1    3
        4  Cowes    3  0  1  2  3  9  -6    1
        Leaves out 1 match so far.

      Nothing to catch up on.

      Waiting
        L6  Sat 2027-01-16 15:00  Coast League  Ashford v Deal  no result yet

      """

    write_file("mine.txt", "L6 0-0\n")
    write_file("three.csv", three)
    expect roundup("league.txt --today 2027-01-21 --results mine.txt --published three.csv") == """
      Coast League, as of Thu 2027-01-21

      New results
        L1  Sat 2027-01-02 15:00  Coast League  Ashford 3-1 Brill  (corrected)
        L6  Sat 2027-01-16 15:00  Coast League  Ashford 0-0 Deal

      Coast League
        #  Team     P  W  D  L  F  A  GD  Pts
        1  Deal     3  2  1  0  4  0  +4    7
        2  Ashford  3  1  2  0  5  3  +2    5
        3  Brill    3  1  0  2  5  5   0    3
        4  Cowes    3  0  1  2  3  9  -6    1

      Nothing to catch up on.

      """
  })
}

test "each round of a cup takes a row that's out, and stays hidden until it's watched"
    with scenarios {
  cup = """
    competition: Harbour Cup
    knockout: Semi-final 1
    S1 2027-02-20 Ashford v Brill
    knockout: Semi-final 2
    S2 2027-02-20 Cowes v Deal
    knockout: Final
    F 2027-02-27 winner of Semi-final 1 v winner of Semi-final 2
    alias: Deal = Deal Town
    """
  list = """
    date,home,away,score
    01/03/2027,Deal Town,Ashford,2-2 aet pens 3-5
    21/02/2027,Cowes,Deal Town,0-1
    19/02/2027,Ashford,Brill,2-0
    """

  with_tool([("league.txt", league)], () => {
    write_file("cup.txt", cup)
    write_file("list.csv", list)
    expect roundup("cup.txt --today 2027-03-02 --watched S1 --published list.csv") == """
      Harbour Cup, as of Tue 2027-03-02

      New results
        S1  Sat 2027-02-20  Semi-final 1  Ashford 2-0 Brill

      Ties
        Semi-final 1: Won by Ashford.

      Watch in this order
        1.  S2  Sat 2027-02-20  Semi-final 2  Cowes v Deal
        2.  F   Sat 2027-02-27  Final         Ashford v winner of Semi-final 2

      """

    expect roundup("cup.txt --today 2027-03-03 --watched S2,F") == """
      Harbour Cup, as of Wed 2027-03-03

      New results
        S2  Sat 2027-02-20  Semi-final 2  Cowes 0-1 Deal
        F   Sat 2027-02-27  Final         Ashford 2-2 Deal (aet, 5-3 on penalties)

      Ties
        Semi-final 2: Won by Deal.
        Final: Won by Ashford.

      Nothing to catch up on.

      """
  })
}

test "a game that's been watched doesn't show the score of the next one" with scenarios {
  series = """
    competition: Play-off
    series: Final
    G1 2027-01-02 Ashford v Brill
    G2 2027-01-04 Brill v Ashford
    G3 2027-01-06 Ashford v Brill
    """

  with_tool([("league.txt", league)], () => {
    write_file("series.txt", series)
    write_file("list.csv", "date,home,away,score\n2027-01-0{each(3, 4)},Brill,Ashford,7-0")
    command = "series.txt --today 2027-01-05 --watched G1"
    without_list = roundup(command)
    expect without_list.contains("Ashford v Brill  no result yet")
    expect roundup("{command} --published list.csv") == without_list
  })
}

const close_meetings = """
  competition: Cup
  league: Pool
  teams: Ashford, Brill
  L1 2027-01-02 Ashford v Brill
  L2 2027-01-03 Ashford v Brill
  two legs: Semi 1
  S1 2027-01-02 Cowes v Deal
  S2 2027-01-05 Deal v Cowes
  two legs: Semi 2
  T1 2027-01-02 Ely v Frome
  T2 2027-01-05 Frome v Ely
  """

test "a row that's near two legs goes to neither, and only to one once its date is put right"
    with scenarios {
  list = """
    date,home,away,score
    2027-01-01,Ashford,Brill,1-0
    2027-01-02,Ashford,Brill,4-4
    2027-01-04,Cowes,Deal,3-1
    2027-01-04,Ely,Frome,2-0
    """
  moved = close_meetings
    .replace("L1 2027-01-02", "L1 2027-01-01")
    .replace("L2 2027-01-03", "L2 2027-01-02")
    .replace("S1 2027-01-02", "S1 2027-01-04")

  with_tool([("league.txt", league)], () => {
    write_file("cup.txt", close_meetings)
    write_file("list.csv", list)
    write_file("mine.txt", "T1 2-0\n")
    expect roundup(
      "cup.txt --today 2027-01-04 --follow Ashford --published list.csv --results mine.txt"
    ) == """
      Cup, as of Mon 2027-01-04

      New results
        T1  Sat 2027-01-02  Semi 2, first leg  Ely 2-0 Frome

      Ties
        Semi 2: Ely 2-0 Frome on aggregate. Seen 1 of 2.

      Watch in this order
        1.  L1  Sat 2027-01-02  Pool  Ashford v Brill
        2.  L2  Sun 2027-01-03  Pool  Ashford v Brill

      Waiting
        S1  Sat 2027-01-02  Semi 1, first leg  Cowes v Deal  no result yet

      Coming up
        S2  Tue 2027-01-05  Semi 1, second leg  Deal v Cowes
        T2  Tue 2027-01-05  Semi 2, second leg  Frome v Ely

      """

    // L1 took Saturday's row, which is now L2's.
    write_file("moved.txt", moved)
    write_file("monday.csv", "date,home,away,score\n2027-01-04,Cowes,Deal,3-1\n")
    expect roundup("moved.txt --today 2027-01-04 --watched L1 --published monday.csv") == """
      Cup, as of Mon 2027-01-04

      New results
        S1  Mon 2027-01-04  Semi 1, first leg  Cowes 3-1 Deal

      Ties
        Semi 1: Cowes 3-1 Deal on aggregate. Seen 1 of 2.

      Watch in this order
        1.  L2  Sat 2027-01-02  Pool  Ashford v Brill

      Waiting
        L1  Fri 2027-01-01  Pool  Ashford v Brill  no result yet

      Coming up
        S2  Tue 2027-01-05  Semi 1, second leg  Deal v Cowes
        T2  Tue 2027-01-05  Semi 2, second leg  Frome v Ely

      """
  })
}

test "giving up through Sunday doesn't show Monday's score, until the fan lets it out"
    with scenarios {
  file = """
    competition: Coast League
    league: League
    teams: Ashford, Brill, Cowes, Deal
    L1 2027-01-02 Ashford v Brill
    L2 2027-01-02 Cowes v Deal
    L3 2026-12-26 Cowes v Ashford
    """
  list = """
    date,home,away,score
    2026-12-28,Cowes,Ashford,0-2
    2027-01-04,Cowes,Deal,3-1
    2027-01-04,Ashford,Brill,1-0
    """

  with_tool([("league.txt", league)], () => {
    write_file("league.txt", file)
    write_file("list.csv", list)
    expect roundup(
      "league.txt --today 2027-01-05 --follow Ashford --give-up-through 2027-01-03 --published list.csv"
    ) == """
      Coast League, as of Tue 2027-01-05

      New results
        L3  Sat 2026-12-26  League  Cowes 0-2 Ashford
        L2  Sat 2027-01-02  League  Cowes 3-1 Deal

      League
        #  Team     P  W  D  L  F  A  GD  Pts
        1  Ashford  1  1  0  0  2  0  +2    3
        2  Cowes    2  1  0  1  3  3   0    3
        3  Brill    0  0  0  0  0  0   0    0
        4  Deal     1  0  0  1  1  3  -2    0
        Leaves out 1 match so far.

      Nothing to catch up on.

      Waiting
        L1  Sat 2027-01-02  League  Ashford v Brill  no result yet

      """

    options = each("--watched L1", "--give-up L1", "--give-up-through 2027-01-04")
    expect roundup("league.txt --today 2027-01-05 {options}").contains("Ashford 1-0 Brill\n")
  })
}

type Day = Int where 1 <= it <= 6
type RowDay = Int where 1 <= it <= 5
type Say = watched | give_up | save | give_up_through(Day)
type Allegiance = nobody | playing | elsewhere

// What's said in a run, on a day that's this many after the last run's.
data Turn { has_waited: Bool, say: Say?, allegiance: Allegiance }

// L1 is down for the 3rd, and its row is given once. One memory has that row, and another never
// does. A third has the result by id, which giving up lets out whatever the day.
test "whatever the fan says, giving up only lets out a row that's dated on a day that it covers" (
  row_day: RowDay,
  turns: [Turn; 4],
) with scenarios {
  with_tool([("league.txt", league)], () => {
    write_file("league.txt", league.replace("L1 2027-01-02", "L1 2027-01-03"))
    write_file("list.csv", "date,home,away,score\n2027-01-0{row_day},Ashford,Brill,7-0")
    write_file("mine.txt", "L1 7-0")

    var today = 3, covered_through = 0, is_watched = false, is_saved = false, was_saved = false
    var followed: Text? = none
    for at, turn in turns {
      if turn.has_waited { today += 1 }

      var command = "league.txt --all --today 2027-01-0{today}"
      if followed is some(team) { command.add(" --unfollow {team}") }
      followed = match turn.allegiance {
        :nobody => none
        :playing => "Brill"
        :elsewhere => "Deal"
      }

      if followed is some(team) { command.add(" --follow {team}") }
      match turn.say {
        some(:watched) => {
          command.add(" --watched L1")
          (is_watched, is_saved, was_saved) = (true, false, false)
        }
        some(:give_up) => {
          command.add(" --give-up L1")
          (is_watched, is_saved, covered_through) = (false, false, today)
        }
        some(:save) => {
          command.add(" --save L1")
          (is_watched, is_saved, was_saved) = (false, true, true)
        }
        some(:give_up_through(day)) => {
          command.add(" --give-up-through 2027-01-0{min(day, today)}")
          if day >= 3 { covered_through = max(covered_through, min(day, today)) }
        }
        none => {}
      }

      with_row =
        roundup("{command} --memory row{if at == 0 { " --published list.csv" } else { "" }}")
      without = roundup("{command} --memory none")
      by_id = roundup("{command} --memory id -r mine.txt")

      is_wanted = not is_watched and (was_saved or turn.allegiance != :elsewhere)
      is_given_up = not is_saved and covered_through > 0
      expect by_id.contains("Ashford 7-0") == (not is_wanted or is_given_up)
      expect with_row == if is_wanted and row_day > covered_through { without } else { by_id }
    }
  })
}
