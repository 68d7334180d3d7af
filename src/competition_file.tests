const group = """
  competition: Harbour Cup
  league: Group A
    teams: Ashford, Brill
    teams: 1860 München

  """

// Returns what's wrong with a file, or "" if nothing is.
fn problem(file: Str) -> Text {
  _ = read(file) catch e { return "{e.number}: {e.problem}" }
  ""
}

test "a league is read with its teams, points and matches" {
  cup = read(
    group + "points: 2 1 0\nA1 2027-01-02 19:45 brill v Ashford\nA2 2027-01-03 1860 München v Brill"
  )
  expect cup.title == "Harbour Cup"
  expect cup.stages == [
    Stage {
      name: "Group A",
      format: :league(League { points: Points { win: 2 } }),
      sides: [:team("Ashford"), :team("Brill"), :team("1860 München")],
      first: 0,
      end: 2,
    },
  ]
  expect cup.matches.map(m => "{m.id} {m.kickoff.date} {m.home} {m.away}")
    == ["A1 2027-01-02 1 0", "A2 2027-01-03 2 1"]
  expect cup.matches.map(m => m.kickoff.time) == [time.TimeOfDay.of(19, 45, 0), none]
}

test "a tiebreak lists some of the league's own teams" {
  cup = read(group + "tiebreak: Brill, Ashford\nA1 2027-01-02 Brill v Ashford")
  expect cup.stages[0].format == :league(League { tiebreak: [1, 0] })
  expect problem(group + "tiebreak: Cowes") == "5: a side here isn't in this stage"
}

test "a mistake in the outline is refused by its line" {
  expect problem("") == "1: the file is empty"
  expect problem("league: A") == "1: expected `competition: NAME`"
  expect problem("competition: C\nteams: A") == "2: expected a stage, such as `league: NAME`"
  expect problem(group) == "2: this stage has no matches"
  expect problem(group + "A1 2027-01-02 Ashford v Brill\nleague: group a")
    == "6: another stage has this name"
}

test "a mistake in a league is refused by its line" {
  expect problem(group + "teams: BRILL") == "5: a side here is already in a stage"
  expect problem(group + "teams: Cowes,") == "5: a team's name is missing"
  expect problem(group + "points: 3 1") == "5: expected `points: WIN DRAW LOSS`"
  expect problem(group + "points: 3 1 -1") == "5: expected `points: WIN DRAW LOSS`"
  expect problem(group + "venue: Home") == "5: this stage has no such setting"
}

test "a mistake in a match is refused by its line" {
  expect problem(group + "A1 2027-01-02 Ashford - Brill") == "5: {expected_match}"
  expect problem(group + "A,1 2027-01-02 Ashford v Brill").starts_with("5: a match's id")
  expect problem(group + "A1 2027-02-30 Ashford v Brill").starts_with("5: expected a date")
  expect problem(group + "A1 2027-01-02 24:00 Ashford v Brill").starts_with("5: expected a time")
  expect problem(group + "A1 2027-01-02 Ashford v Bril") == "5: a side here isn't in this stage"
  expect problem(group + "A1 2027-01-02 Brill v Brill") == "5: a side can't play itself"
  expect problem(group + "A1 2027-01-02 Ashford v Brill\na1 2027-01-03 Brill v Ashford")
    == "6: another match has this id"
}
