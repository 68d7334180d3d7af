// Rows that are dated after the days that the fan gave up on.
import server/scenarios { write_file }
import ../samples { league_file }
import ./tool { roundup, with_tool }

test "giving up through Sunday doesn't show Monday's score, until the fan lets it out"
    with scenarios {
  file = """
    competition: Coast League
    league: League
    teams: Ashford, Brill, Cowes, Deal
    L1 2027-01-02 Ashford v Brill
    L2 2027-01-02 Cowes v Deal
    L3 2026-12-26 Cowes v Ashford
    """
  list = """
    date,home,away,score
    2026-12-28,Cowes,Ashford,0-2
    2027-01-04,Cowes,Deal,3-1
    2027-01-04,Ashford,Brill,1-0
    """

  with_tool([], () => {
    write_file("league.txt", file)
    write_file("list.csv", list)
    expect roundup(
      "league.txt --today 2027-01-05 --follow Ashford --give-up-through 2027-01-03 --published list.csv"
    ) == """
      Coast League, as of Tue 2027-01-05

      New results
        L3  Sat 2026-12-26  League  Cowes 0-2 Ashford
        L2  Sat 2027-01-02  League  Cowes 3-1 Deal

      League
        #  Team     P  W  D  L  F  A  GD  Pts
        1  Ashford  1  1  0  0  2  0  +2    3
        2  Cowes    2  1  0  1  3  3   0    3
        3  Brill    0  0  0  0  0  0   0    0
        4  Deal     1  0  0  1  1  3  -2    0
        Leaves out 1 match so far.

      Nothing to catch up on.

      Waiting
        L1  Sat 2027-01-02  League  Ashford v Brill  no result yet

      """

    options = each("--watched L1", "--give-up L1", "--give-up-through 2027-01-04")
    expect roundup("league.txt --today 2027-01-05 {options}").contains("Ashford 1-0 Brill\n")
  })
}

type Day = Int where 1 <= it <= 6
type RowDay = Int where 1 <= it <= 5
type Say = watched | give_up | save | give_up_through(Day)
type Allegiance = nobody | playing | elsewhere

// What's said in a run, on a day that's this many after the last run's.
data Turn { has_waited: Bool, say: Say?, allegiance: Allegiance }

// L1 is down for the 3rd, and its row is given once. One memory has that row, and another never
// does. A third has the result by id, which giving up lets out whatever the day.
test "whatever the fan says, giving up only lets out a row that's dated on a day that it covers" (
  row_day: RowDay,
  turns: [Turn; 4],
) with scenarios {
  with_tool([], () => {
    write_file("league.txt", league_file.replace("L1 2027-01-02", "L1 2027-01-03"))
    write_file("list.csv", "date,home,away,score\n2027-01-0{row_day},Ashford,Brill,7-0")
    write_file("mine.txt", "L1 7-0")

    var today = 3, covered_through = 0, is_watched = false, is_saved = false, was_saved = false
    var followed: Text? = none
    for at, turn in turns {
      if turn.has_waited { today += 1 }

      var command = "league.txt --all --today 2027-01-0{today}"
      if followed is some(team) { command.add(" --unfollow {team}") }
      followed = match turn.allegiance {
        :nobody => none
        :playing => "Brill"
        :elsewhere => "Deal"
      }

      if followed is some(team) { command.add(" --follow {team}") }
      match turn.say {
        some(:watched) => {
          command.add(" --watched L1")
          (is_watched, is_saved, was_saved) = (true, false, false)
        }
        some(:give_up) => {
          command.add(" --give-up L1")
          (is_watched, is_saved, covered_through) = (false, false, today)
        }
        some(:save) => {
          command.add(" --save L1")
          (is_watched, is_saved, was_saved) = (false, true, true)
        }
        some(:give_up_through(day)) => {
          command.add(" --give-up-through 2027-01-0{min(day, today)}")
          if day >= 3 { covered_through = max(covered_through, min(day, today)) }
        }
        none => {}
      }

      with_row =
        roundup("{command} --memory row{if at == 0 { " --published list.csv" } else { "" }}")
      without = roundup("{command} --memory none")
      by_id = roundup("{command} --memory id -r mine.txt")

      is_wanted = not is_watched and (was_saved or turn.allegiance != :elsewhere)
      is_given_up = not is_saved and covered_through > 0
      expect by_id.contains("Ashford 7-0") == (not is_wanted or is_given_up)
      expect with_row == if is_wanted and row_day > covered_through { without } else { by_id }
    }
  })
}

test "a match that was saved and then given up on keeps back its late row, whoever plays"
    with scenarios {
  file = """
    competition: Cup
    knockout: Semi 1
    S1 2027-01-02 Ashford v Brill
    knockout: Semi 2
    S2 2027-01-02 Cowes v Deal
    knockout: Final
    F 2027-01-09 winner of Semi 1 v winner of Semi 2
    """
  renamed = """
    competition: Cup
    knockout: Semi 1
    S1 2027-01-02 Ashford v Brill
    knockout: Second semi
    S2 2027-01-02 Cowes v Deal Town
    knockout: Final
    F 2027-01-09 winner of Semi 1 v winner of Second semi
    """
  list = """
    date,home,away,score
    2027-01-02,Ashford,Brill,1-0
    2027-01-04,Cowes,Deal,0-2
    """

  with_tool([("cup.txt", file), ("renamed.txt", renamed), ("list.csv", list)], () => {
    expect roundup("cup.txt --today 2027-01-02 --follow Ashford --save S2") == """
      Cup, as of Sat 2027-01-02

      No new results to show.

      Watch in this order
        1.  S1  Sat 2027-01-02  Semi 1  Ashford v Brill
        2.  S2  Sat 2027-01-02  Semi 2  Cowes v Deal

      Coming up
        F  Sat 2027-01-09  Final  winner of Semi 1 v winner of Semi 2

      """

    expect roundup("cup.txt --today 2027-01-03 --give-up S2") == """
      Cup, as of Sun 2027-01-03

      No new results to show.

      Watch in this order
        1.  S1  Sat 2027-01-02  Semi 1  Ashford v Brill

      Waiting
        S2  Sat 2027-01-02  Semi 2  Cowes v Deal  no result yet

      Coming up
        F  Sat 2027-01-09  Final  winner of Semi 1 v winner of Semi 2

      """

    expect roundup("cup.txt --today 2027-01-05 --watched S1 --published list.csv") == """
      Cup, as of Tue 2027-01-05

      New results
        S1  Sat 2027-01-02  Semi 1  Ashford 1-0 Brill

      Ties
        Semi 1: Won by Ashford.

      Nothing to catch up on.

      Waiting
        S2  Sat 2027-01-02  Semi 2  Cowes v Deal  no result yet

      Coming up
        F  Sat 2027-01-09  Final  Ashford v winner of Semi 2

      """

    expect roundup("renamed.txt --today 2027-01-05 --give-up-through 2027-01-04") == """
      Cup, as of Tue 2027-01-05

      New results
        S2  Sat 2027-01-02  Second semi  Cowes 0-2 Deal Town

      Ties
        Second semi: Won by Deal Town.

      Nothing to catch up on.

      Coming up
        F  Sat 2027-01-09  Final  Ashford v Deal Town

      """
  })
}
