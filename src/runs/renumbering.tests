// Ids that are given to other matches between runs.
import server/scenarios { run_command, write_file }
import ./tool { roundup, with_tool }

test "swapping two ids doesn't show a saved match, and a renamed team is no change" with scenarios {
  before = """
    competition: Coast League
    league: League
    teams: Ashford, Brill, Cowes, Deal
    L1 2027-01-02 Ashford v Brill
    L2 2027-01-02 Cowes v Deal
    L3 2027-01-09 Ashford v Cowes
    L4 2027-01-09 Brill v Deal
    L5 2027-01-16 Deal v Ashford
    """
  after = """
    competition: Coast League
    league: League
    teams: Ashford, Brill, Cowes, Deal Town
    L1 2027-01-02 Cowes v Deal Town
    L2 2027-01-02 Ashford v Brill
    L3 2027-01-09 Brill v Deal Town
    L4 2027-01-09 Ashford v Cowes
    L5 2027-01-16 Deal Town v Ashford
    alias: Deal Town = Deal
    """
  list = """
    date,home,away,score
    2027-01-02,Ashford,Brill,1-0
    2027-01-02,Cowes,Deal,4-4
    2027-01-09,Ashford,Cowes,2-2
    2027-01-09,Brill,Deal,0-5
    2027-01-16,Deal,Ashford,3-1
    """

  with_tool([], () => {
    write_file("old.txt", before)
    write_file("new.txt", after)
    write_file("list.csv", list)
    expect roundup("old.txt --today 2027-01-17 --watched L1,L3,L5 --save L2 --published list.csv")
      == """
        Coast League, as of Sun 2027-01-17

        New results
          L1  Sat 2027-01-02  League  Ashford 1-0 Brill
          L3  Sat 2027-01-09  League  Ashford 2-2 Cowes
          L5  Sat 2027-01-16  League  Deal 3-1 Ashford

        League
          #  Team     P  W  D  L  F  A  GD  Pts
          1  Ashford  3  1  1  1  4  5  -1    4
          2  Deal     1  1  0  0  3  1  +2    3
          3  Cowes    1  0  1  0  2  2   0    1
          4  Brill    1  0  0  1  0  1  -1    0
          Leaves out 2 matches so far.

        Watch in this order
          1.  L2  Sat 2027-01-02  League  Cowes v Deal
          2.  L4  Sat 2027-01-09  League  Brill v Deal

        """

    refused = run_command("new.txt --today 2027-01-17 --published list.csv")
    expect refused.stdout == ""
    expect refused.exit_code == 1 and refused.stderr.contains("L2")

    expect roundup("new.txt --today 2027-01-17 --save L1 --watched L2 --published list.csv") == """
      Coast League, as of Sun 2027-01-17

      New results
        L2  Sat 2027-01-02  League  Ashford 1-0 Brill

      League
        #  Team       P  W  D  L  F  A  GD  Pts
        1  Deal Town  1  1  0  0  3  1  +2    3
        2  Ashford    2  1  0  1  2  3  -1    3
        3  Cowes      0  0  0  0  0  0   0    0
        4  Brill      1  0  0  1  0  1  -1    0
        Leaves out 3 matches so far.

      Watch in this order
        1.  L1  Sat 2027-01-02  League  Cowes v Deal Town
        2.  L3  Sat 2027-01-09  League  Brill v Deal Town
        3.  L4  Sat 2027-01-09  League  Ashford v Cowes

      """
  })
}

type Say = watched | give_up | save

// Each match has a score of its own.
table Fixture | sides: Str             | score: Str {
  opener      | "Ash v Bay"            | "1-0"
  turned      | "Bay v Ash"            | "2-0"
  rival       | "Ash v Cot"            | "3-0"
  semi        | "Dee v Ely"            | "4-0"
  top         | "winner of Semi v Fen" | "5-0"
  bottom      | "loser of Semi v Fen"  | "6-0"
}

// The organizer may swap two matches' ids, or rename a team and a stage. Then the fan may say
// something of a match, and give a result.
data Run { swapped: (Fixture, Fixture)?, is_renaming: Bool, said: (Fixture, Say)?, given: Fixture? }

// What the model knows of a match, whatever its id. `is_seen` is whether the last run could show
// it.
data Known { id: Text, say: Say? = none, has_result: Bool = false, is_seen: Bool = false }

fn file_of(matches: Map<Fixture, Known>, renamings: Int) -> Text {
  lines = Fixture.all.map(fixture => "{matches[fixture].id} 2027-01-02 {fixture.sides}")
  file = """
    competition: C
    league: Pool
    teams: Ash, Bay, Cot
    {lines[..3].join("\n")}
    knockout: Semi
    {lines[3]}
    league: Plate
    teams: winner of Semi, loser of Semi, Fen
    {lines[4..].join("\n")}
    """
  file.replace("Ash", "Ash{renamings}").replace("Semi", "Semi{renamings}")
}

test "however ids are swapped, what's said or given for one match never counts for another" (
  runs: [Run; 6],
) with scenarios {
  with_tool([], () => {
    var matches = Map.of(Fixture.all, fixture => (fixture, Known { id: "M{Int(fixture)}" }))
    var renamings = 0
    for run in runs {
      var options = "", results = "", saved_ids = List<Text>()
      if run.swapped is some((one, other)) and one != other {
        (first, second) = (matches[one], matches[other])
        saved_ids = [first, second].filter(known => known.say == :save).map(known => known.id)
        matches[one] = Known { id: second.id }
        matches[other] = Known { id: first.id }
      } else if run.is_renaming {
        renamings += 1
      }

      write_file("cup", file_of(matches, renamings))
      if not saved_ids.is_empty() {
        refused = run_command("cup --today 2027-01-03 --give-up-through 2027-01-03")
        expect refused.exit_code == 1 and saved_ids.all(id => refused.stderr.contains(id))
      }

      if run.said is some((fixture, say)) { matches[fixture].say = say }
      for fixture, edit known in matches {
        is_named = run.said?.0 == fixture or saved_ids.has(known.id)
        if is_named {
          say = known.say else Say.save
          known.say = say
          options.add(" --{say.name.replace("_", "-")} {known.id.lower_ascii()}")
        }

        if run.given == fixture {
          results = "{known.id} {fixture.score}"
          known.has_result = true
        }
      }

      text = roundup("cup --today 2027-01-03 -r -{options}", results)
      expect not text.contains("(corrected)")
      for fixture in Fixture.all {
        is_held = fixture is :top | :bottom and not matches[:semi].is_seen
        edit known = matches[fixture]
        is_done = known.say is some(:watched | :give_up)
        is_shown = is_done and known.has_result and not is_held
        is_listed = text.lines()
          .any(line => line.starts_with("  {known.id} ") and line.contains(" {fixture.score} "))
        expect is_listed == (is_shown and not known.is_seen)
        expect text.contains(".  {known.id} ") == not is_done
        known.is_seen = is_shown
      }
    }
  })
}
