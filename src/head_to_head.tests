// Runs the real command on a group that goes by head-to-head.
import server/scenarios { run_command }
import ./main

const shield = """
  competition: Shield

  league: Group
    teams: Ashford, Brill, Cowes, Deal
    ranking: head-to-head
    G1 2027-01-01 Ashford v Brill
    G2 2027-01-01 Cowes v Deal
    G3 2027-01-02 Ashford v Cowes
    G4 2027-01-02 Brill v Deal
    G5 2027-01-03 Deal v Ashford
    G6 2027-01-03 Brill v Cowes

  knockout: Final
    F 2027-01-06 1st in Group v Ely
  """

fn roundup(results: Str, options: Str) -> Text {
  var text = ""
  scenarios.run(main.main, autostart: false, files: [("shield", shield.bytes)], () => {
    outcome = run_command("shield --today 2027-01-08 -r - {options}", input: results)
    expect outcome.exit_code == 0 and outcome.stderr == ""
    text = outcome.stdout
  })

  text
}

test "a followed team that wins its group on head-to-head has its final protected" with scenarios {
  results = "G1 1-0\nG2 0-0\nG3 0-1\nG4 4-0\nG5 0-1\nG6 3-0\nF 2-0"
  expect roundup(results, "--follow Ashford --watched G1,G3,G5") == """
    Shield, as of Fri 2027-01-08

    New results
      G1  Fri 2027-01-01  Group  Ashford 1-0 Brill
      G2  Fri 2027-01-01  Group  Cowes 0-0 Deal
      G3  Sat 2027-01-02  Group  Ashford 0-1 Cowes
      G4  Sat 2027-01-02  Group  Brill 4-0 Deal
      G5  Sun 2027-01-03  Group  Deal 0-1 Ashford
      G6  Sun 2027-01-03  Group  Brill 3-0 Cowes

    Group
      #  Team     P  W  D  L  F  A  GD  Pts
      1  Ashford  3  2  0  1  2  1  +1    6
      2  Brill    3  2  0  1  7  1  +6    6
      3  Cowes    3  1  1  1  1  3  -2    4
      4  Deal     3  0  1  2  0  5  -5    1

    Watch in this order
      1.  F  Wed 2027-01-06  Final  Ashford v Ely

    """
}

test "three teams that beat each other go by their goals in those matches" with scenarios {
  results = "G1 2-1\nG2 1-0\nG3 0-1\nG4 1-0\nG5 0-5\nG6 2-1"
  expect roundup(results, "--give-up-through 2027-01-03") == """
    Shield, as of Fri 2027-01-08

    New results
      G1  Fri 2027-01-01  Group  Ashford 2-1 Brill
      G2  Fri 2027-01-01  Group  Cowes 1-0 Deal
      G3  Sat 2027-01-02  Group  Ashford 0-1 Cowes
      G4  Sat 2027-01-02  Group  Brill 1-0 Deal
      G5  Sun 2027-01-03  Group  Deal 0-5 Ashford
      G6  Sun 2027-01-03  Group  Brill 2-1 Cowes

    Group
      #  Team     P  W  D  L  F  A  GD  Pts
      1  Brill    3  2  0  1  4  3  +1    6
      2  Cowes    3  2  0  1  3  2  +1    6
      3  Ashford  3  2  0  1  7  2  +5    6
      4  Deal     3  0  0  3  0  7  -7    0

    Watch in this order
      1.  F  Wed 2027-01-06  Final  Brill v Ely

    """
}

test "a hidden match between two level teams has no say in their order" with scenarios {
  results = "G1 1-0\nG2 0-0\nG3 1-0\nG4 4-0\nG5 0-1\nG6 3-0"
  expect roundup(results, "--save G1 --give-up-through 2027-01-03") == """
    Shield, as of Fri 2027-01-08

    New results
      G2  Fri 2027-01-01  Group  Cowes 0-0 Deal
      G3  Sat 2027-01-02  Group  Ashford 1-0 Cowes
      G4  Sat 2027-01-02  Group  Brill 4-0 Deal
      G5  Sun 2027-01-03  Group  Deal 0-1 Ashford
      G6  Sun 2027-01-03  Group  Brill 3-0 Cowes

    Group
      #  Team     P  W  D  L  F  A  GD  Pts
      1  Brill    2  2  0  0  7  0  +7    6
      2  Ashford  2  2  0  0  2  0  +2    6
      3  Cowes    3  0  1  2  0  4  -4    1
      4  Deal     3  0  1  2  0  5  -5    1
      Leaves out 1 match so far.

    Watch in this order
      1.  G1  Fri 2027-01-01  Group  Ashford v Brill
      2.  F   Wed 2027-01-06  Final  1st in Group v Ely

    """
}
