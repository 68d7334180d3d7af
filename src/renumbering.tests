// Runs the real command on competitions whose ids are given to other matches between runs.
import server/scenarios { run_command, write_file }
import ./main

fn with_tool(scene: fn()) { scenarios.run(main.main, autostart: false, scene) }

fn roundup(arguments: Str, input: Str = "") -> Text {
  outcome = run_command(arguments, input: input)
  expect outcome.exit_code == 0 and outcome.stderr == ""
  outcome.stdout
}

test "swapping two ids doesn't show a saved match, and a renamed team is no change" with scenarios {
  before = """
    competition: Coast League
    league: League
    teams: Ashford, Brill, Cowes, Deal
    L1 2027-01-02 Ashford v Brill
    L2 2027-01-02 Cowes v Deal
    L3 2027-01-09 Ashford v Cowes
    L4 2027-01-09 Brill v Deal
    L5 2027-01-16 Deal v Ashford
    """
  after = """
    competition: Coast League
    league: League
    teams: Ashford, Brill, Cowes, Deal Town
    L1 2027-01-02 Cowes v Deal Town
    L2 2027-01-02 Ashford v Brill
    L3 2027-01-09 Brill v Deal Town
    L4 2027-01-09 Ashford v Cowes
    L5 2027-01-16 Deal Town v Ashford
    alias: Deal Town = Deal
    """
  list = """
    date,home,away,score
    2027-01-02,Ashford,Brill,1-0
    2027-01-02,Cowes,Deal,4-4
    2027-01-09,Ashford,Cowes,2-2
    2027-01-09,Brill,Deal,0-5
    2027-01-16,Deal,Ashford,3-1
    """

  with_tool(() => {
    write_file("old.txt", before)
    write_file("new.txt", after)
    write_file("list.csv", list)
    expect roundup("old.txt --today 2027-01-17 --watched L1,L3,L5 --save L2 --published list.csv")
      == """
        Coast League, as of Sun 2027-01-17

        New results
          L1  Sat 2027-01-02  League  Ashford 1-0 Brill
          L3  Sat 2027-01-09  League  Ashford 2-2 Cowes
          L5  Sat 2027-01-16  League  Deal 3-1 Ashford

        League
          #  Team     P  W  D  L  F  A  GD  Pts
          1  Ashford  3  1  1  1  4  5  -1    4
          2  Deal     1  1  0  0  3  1  +2    3
          3  Cowes    1  0  1  0  2  2   0    1
          4  Brill    1  0  0  1  0  1  -1    0
          Leaves out 2 matches so far.

        Watch in this order
          1.  L2  Sat 2027-01-02  League  Cowes v Deal
          2.  L4  Sat 2027-01-09  League  Brill v Deal

        """

    refused = run_command("new.txt --today 2027-01-17 --published list.csv")
    expect refused.stdout == ""
    expect refused.exit_code == 1 and refused.stderr.contains("L2")

    expect roundup("new.txt --today 2027-01-17 --save L1 --watched L2 --published list.csv") == """
      Coast League, as of Sun 2027-01-17

      New results
        L2  Sat 2027-01-02  League  Ashford 1-0 Brill

      League
        #  Team       P  W  D  L  F  A  GD  Pts
        1  Deal Town  1  1  0  0  3  1  +2    3
        2  Ashford    2  1  0  1  2  3  -1    3
        3  Cowes      0  0  0  0  0  0   0    0
        4  Brill      1  0  0  1  0  1  -1    0
        Leaves out 3 matches so far.

      Watch in this order
        1.  L1  Sat 2027-01-02  League  Cowes v Deal Town
        2.  L3  Sat 2027-01-09  League  Brill v Deal Town
        3.  L4  Sat 2027-01-09  League  Ashford v Cowes

      """
  })
}
