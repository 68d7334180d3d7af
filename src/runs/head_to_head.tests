// Groups that go by head-to-head.
import server/scenarios
import ./tool { roundup_for, with_tool }

const shield = """
  competition: Shield

  league: Group
    teams: Ashford, Brill, Cowes, Deal
    ranking: head-to-head
    G1 2027-01-01 Ashford v Brill
    G2 2027-01-01 Cowes v Deal
    G3 2027-01-02 Ashford v Cowes
    G4 2027-01-02 Brill v Deal
    G5 2027-01-03 Deal v Ashford
    G6 2027-01-03 Brill v Cowes

  knockout: Final
    F 2027-01-06 1st in Group v Ely
  """

test "a followed team that wins its group on head-to-head has its final protected" with scenarios {
  results = "G1 1-0\nG2 0-0\nG3 0-1\nG4 4-0\nG5 0-1\nG6 3-0\nF 2-0"
  with_tool([], () => {
    expect roundup_for(shield, "--today 2027-01-08 --follow Ashford --watched G1,G3,G5", results)
      == """
        Shield, as of Fri 2027-01-08

        New results
          G1  Fri 2027-01-01  Group  Ashford 1-0 Brill
          G2  Fri 2027-01-01  Group  Cowes 0-0 Deal
          G3  Sat 2027-01-02  Group  Ashford 0-1 Cowes
          G4  Sat 2027-01-02  Group  Brill 4-0 Deal
          G5  Sun 2027-01-03  Group  Deal 0-1 Ashford
          G6  Sun 2027-01-03  Group  Brill 3-0 Cowes

        Group
          #  Team     P  W  D  L  F  A  GD  Pts
          1  Ashford  3  2  0  1  2  1  +1    6
          2  Brill    3  2  0  1  7  1  +6    6
          3  Cowes    3  1  1  1  1  3  -2    4
          4  Deal     3  0  1  2  0  5  -5    1

        Watch in this order
          1.  F  Wed 2027-01-06  Final  Ashford v Ely

        """
  })
}

test "three teams that beat each other go by their goals in those matches" with scenarios {
  results = "G1 2-1\nG2 1-0\nG3 0-1\nG4 1-0\nG5 0-5\nG6 2-1"
  with_tool([], () => {
    expect roundup_for(shield, "--today 2027-01-08 --give-up-through 2027-01-03", results) == """
      Shield, as of Fri 2027-01-08

      New results
        G1  Fri 2027-01-01  Group  Ashford 2-1 Brill
        G2  Fri 2027-01-01  Group  Cowes 1-0 Deal
        G3  Sat 2027-01-02  Group  Ashford 0-1 Cowes
        G4  Sat 2027-01-02  Group  Brill 1-0 Deal
        G5  Sun 2027-01-03  Group  Deal 0-5 Ashford
        G6  Sun 2027-01-03  Group  Brill 2-1 Cowes

      Group
        #  Team     P  W  D  L  F  A  GD  Pts
        1  Brill    3  2  0  1  4  3  +1    6
        2  Cowes    3  2  0  1  3  2  +1    6
        3  Ashford  3  2  0  1  7  2  +5    6
        4  Deal     3  0  0  3  0  7  -7    0

      Watch in this order
        1.  F  Wed 2027-01-06  Final  Brill v Ely

      """
  })
}

test "a hidden match between two level teams has no say in their order" with scenarios {
  results = "G1 1-0\nG2 0-0\nG3 1-0\nG4 4-0\nG5 0-1\nG6 3-0"
  with_tool([], () => {
    expect roundup_for(shield, "--today 2027-01-08 --save G1 --give-up-through 2027-01-03", results)
      == """
        Shield, as of Fri 2027-01-08

        New results
          G2  Fri 2027-01-01  Group  Cowes 0-0 Deal
          G3  Sat 2027-01-02  Group  Ashford 1-0 Cowes
          G4  Sat 2027-01-02  Group  Brill 4-0 Deal
          G5  Sun 2027-01-03  Group  Deal 0-1 Ashford
          G6  Sun 2027-01-03  Group  Brill 3-0 Cowes

        Group
          #  Team     P  W  D  L  F  A  GD  Pts
          1  Brill    2  2  0  0  7  0  +7    6
          2  Ashford  2  2  0  0  2  0  +2    6
          3  Cowes    3  0  1  2  0  4  -4    1
          4  Deal     3  0  1  2  0  5  -5    1
          Leaves out 1 match so far.

        Watch in this order
          1.  G1  Fri 2027-01-01  Group  Ashford v Brill
          2.  F   Wed 2027-01-06  Final  1st in Group v Ely

        """
  })
}

// The rest is a plain model of the rules, which calls none of the program's code.
type Team = ash | bay | cot | dee | ely
type Few = Int where 0 <= it <= 2

data Meeting { home: Team, away: Team, home_goals: Few, away_goals: Few } where home != away
data Awards { win: Few, draw: Few, loss: Few }

// Returns a team's points, goal difference and goals.
fn record(team: Team, games: [Meeting], awards: Awards) -> (Int, Int, Int) {
  var points = 0, difference = 0, scored = 0
  for game in games {
    if game.home != team and game.away != team { continue }
    own = if game.home == team { game.home_goals } else { game.away_goals }
    other = game.home_goals + game.away_goals - own
    points += if own > other {
      awards.win
    } else if own == other {
      awards.draw
    } else {
      awards.loss
    }

    difference += own - other
    scored += own
  }

  (points, difference, scored)
}

// Returns the groups of teams that have the same figures, best first.
fn split(teams: [Team], figures: fn(Team) -> (Int, Int, Int)) -> List<List<Team>> {
  Set.of(teams.map(figures))
    .keys()
    .sorted()
    .reversed()
    .map(best => teams.filter(team => figures(team) == best))
}

fn separate(level: [Team], games: [Meeting], awards: Awards) -> List<List<Team>> {
  among = games.filter(game => level.has(game.home) and level.has(game.away))
  groups = split(level, team => record(team, among, awards))
  if groups.size > 1 {
    return groups.flat_map(group => separate(group, games, awards))
  }

  split(level, team => record(team, games, awards))
}

// Returns the teams that share each position, from the top.
fn standings(games: [Meeting], awards: Awards, tiebreak: [Team]) -> List<List<Team>> {
  var found = List<List<Team>>()
  for level in split(Team.all, team => (record(team, games, awards).0, 0, 0)) {
    if level.all(team => tiebreak.has(team)) {
      for team in tiebreak {
        if level.has(team) { found.push([team]) }
      }
    } else {
      found += separate(level, games, awards)
    }
  }

  found
}

test "the order, the positions and the qualifiers match the model" (
  first_games: [Meeting; 6],
  more_games: List<Meeting>,
  awards: Awards,
  tiebreak: Set<Team>,
  is_opener_saved: Bool,
) with scenarios {
  games = more_games + first_games[..]
  var file =
    "competition: C\nleague: Group\nteams: ash, bay, cot, dee, ely\nranking: head-to-head\n"
  file.add("points: {awards.win} {awards.draw} {awards.loss}\n")
  for team in tiebreak { file.add("tiebreak: {team.name}\n") }

  var results = ""
  for at, game in games {
    file.add("G{at} 2027-01-01 {game.home.name} v {game.away.name}\n")
    results.add("G{at} {game.home_goals}-{game.away_goals}\n")
  }

  file.add("knockout: Final\nF 2027-01-06 1st in Group v 2nd in Group\n")

  var rows = List<Text>(), finalists: List<Text> = ["1st in Group", "2nd in Group"]
  expected = if is_opener_saved {
    standings(games[1..], awards, [])
  } else {
    standings(games, awards, tiebreak.keys())
  }

  for level in expected {
    above = rows.size
    for team in level { rows.push("{above + 1} {team.name}") }
    if above < 2 and level.size == 1 and not is_opener_saved { finalists[above] = level[0].name }
  }

  options = "--give-up-through 2027-01-01{if is_opener_saved { " --save G0" } else { "" }}"
  with_tool([], () => {
    text = roundup_for(file, "--today 2027-01-08 {options}", results)
    printed = text.cut_text("Pts\n").1 else panic("the group has news")
    expect printed.lines()[..5].map(line => line.words().list()[..2].join(" ")) == rows
    expect text.ends_with("Final  {finalists[0]} v {finalists[1]}\n")
  })
}
