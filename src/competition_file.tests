import ./samples { problem }

const group = """
  competition: Harbour Cup
  league: Group A
    teams: Ashford, Brill
    teams: 1860 München

  """

test "a league is read with its teams, points and matches" {
  cup = read(
    group + "points: 2 1 0\nA1 2027-01-02 19:45 brill v Ashford\nA2 2027-01-03 1860 München v Brill"
  )
  expect cup.title == "Harbour Cup"
  expect cup.stages == [
    Stage {
      name: "Group A",
      format: :league(League { points: Points { win: 2 } }),
      sides: [:team("Ashford"), :team("Brill"), :team("1860 München")],
      first: 0,
      end: 2,
    },
  ]
  expect cup.matches.map(m => "{m.id} {m.kickoff.date} {m.home} {m.away}")
    == ["A1 2027-01-02 1 0", "A2 2027-01-03 2 1"]
  expect cup.matches.map(m => m.kickoff.time) == [time.TimeOfDay.of(19, 45, 0), none]
}

test "a tiebreak lists some of the league's own teams" {
  cup = read(group + "tiebreak: Brill, Ashford\nA1 2027-01-02 Brill v Ashford")
  expect cup.stages[0].format == :league(League { tiebreak: [1, 0] })
  expect problem(group + "tiebreak: Cowes") == "5: a side here isn't in this stage"
}

fn ranking_after(settings: Str) -> Ranking {
  cup = read(group + settings + "A1 2027-01-02 Brill v Ashford")
  :league(league) = cup.stages[0].format else panic("that's a league")
  league.ranking
}

test "a league goes by goal difference, unless its last ranking is head-to-head" {
  expect ranking_after("") == :goal_difference
  expect ranking_after("ranking: goal difference\nranking: head-to-head\n") == :head_to_head
  expect ranking_after("ranking: head-to-head\nranking: goal difference\n") == :goal_difference
}

test "an unknown ranking is refused by its line, even if a later one would replace it" {
  expect problem(group + "ranking: {each("away goals", "head to head")}\nranking: head-to-head")
    == "5: expected `ranking: head-to-head` or `ranking: goal difference`"
  expect problem(group + "ranking:").starts_with("5: ")
}

test "a ranking outside a league is refused by its line" {
  opening = "competition: C\n{each(Tie.all).heading}: T\n"
  game = "G1 2027-01-09 Cowes v Deal\n"
  ranking = "ranking: {each(Ranking.all).wording}\n"
  expect problem(opening + ranking + game) == "3: this stage has no such setting"
  expect problem(opening + game + ranking) == "4: this stage has no such setting"
  expect problem("competition: C\n" + ranking).starts_with("2: expected a stage")
}

test "a mistake in the outline is refused by its line" {
  expect problem("") == "1: the file is empty"
  expect problem("league: A") == "1: expected `competition: NAME`"
  expect problem("competition: C\nteams: A") == "2: expected a stage, such as `league: NAME`"
  expect problem(group) == "2: this stage has no matches"
  expect problem(group + "A1 2027-01-02 Ashford v Brill\nleague: group a")
    == "6: another stage has this name"
}

test "a mistake in a league is refused by its line" {
  expect problem(group + "teams: BRILL").starts_with("5: a side here is already entered")
  expect problem(group + "teams: Cowes,") == "5: a team's name is missing"
  expect problem(group + "points: 3 1") == "5: expected `points: WIN DRAW LOSS`"
  expect problem(group + "points: 3 1 -1") == "5: expected `points: WIN DRAW LOSS`"
  expect problem(group + "venue: Home") == "5: this stage has no such setting"
}

test "a mistake in a match is refused by its line" {
  expect problem(group + "A1 2027-01-02 Ashford - Brill") == "5: {expected_match}"
  expect problem(group + each("A1", "A1 2027-01-02", "A1 2027-01-02 Ashford"))
    == "5: {expected_match}"
  expect problem(group + "A,1 2027-01-02 Ashford v Brill").starts_with("5: a match's id")
  expect problem(group + "A1 2027-02-30 Ashford v Brill").starts_with("5: expected a date")
  expect problem(group + "A1 2027-01-02 24:00 Ashford v Brill").starts_with("5: expected a time")
  expect problem(group + "A1 2027-01-02 Ashford v Bril") == "5: a side here isn't in this stage"
  expect problem(group + "A1 2027-01-02 Brill v Brill") == "5: a side can't play itself"
  expect problem(group + "A1 2027-01-02 Ashford v Brill\na1 2027-01-03 Brill v Ashford")
    == "6: another match has this id"
}

const played_group = group + "A1 2027-01-02 Ashford v Brill\n"

test "later stages take their sides from earlier ones" {
  cup = read(
    played_group + """
      two legs: Semi
        S1 2027-01-09 1st in group a v Cowes
        S2 2027-01-16 Cowes v 1st in Group A
      league: Plate
        teams: Loser of Semi, 3rd in Group A
        P 2027-01-23 loser of Semi v 3rd in Group A
      """
  )
  expect cup.stages[1].format == :tie(:two_legs)
  expect cup.stages[1].sides == [:placed(0, 0), :team("Cowes")]
  expect cup.stages[2].sides.map(side => cup.describe(side)) == ["loser of Semi", "3rd in Group A"]
  expect cup.matches.map(m => (m.stage, m.home)) == [(0, 0), (1, 0), (1, 1), (2, 0)]
}

test "a team that's named again in a later stage is refused, and isn't named in the refusal" {
  refusal = problem(played_group + "knockout: Final\nF 2027-01-09 Ashford v Cowes")
  expect refusal.starts_with("7: a side here is already entered")
    and not refusal.contains("Ashford")
}

test "a match can't have a side that's entered in another stage" {
  plate = played_group + "league: Plate\nteams: Cowes, Deal\n"
  expect problem(plate + "P 2027-01-09 Cowes v Brill") == "8: a side here isn't in this stage"
}

test "a reference has to be to a place in an earlier stage" {
  final = played_group + "knockout: Final\nF 2027-01-09 Cowes v "
  expect problem(final + "winner of Final") == "7: no earlier stage has this name"
  expect problem(final + "winner of Group A").starts_with("7: write `winner of`")
  expect problem(final + each("0th", "4th") + " in Group A") == "7: there's no such place"
}

test "a tie has the right number of matches, in order, between the same two sides" {
  first = "G1 2027-01-09 Cowes v Deal\n"
  expect problem("competition: C\ntwo legs: T\n{first}") == "2: this stage should have two matches"
  expect problem("competition: C\nseries: T\n{first}G2 2027-01-10 Deal v Cowes")
    == "2: this stage should have an odd number of matches"
  expect problem("competition: C\ntwo legs: T\n{first}G2 2027-01-08 Deal v Cowes")
    == "4: a tie's matches have to be in date order"
  expect problem("competition: C\ntwo legs: T\n{first}G2 2027-01-10 Ely v Cowes")
    == "4: a side here isn't in this stage"
  expect problem("competition: C\ntwo legs with away goals: T\n{first}G2 2027-01-10 Cowes v Deal")
    == "4: away goals need each side to be at home once"
}

// The final would show who won the semi-final, by way of the league, with no match to link the two.
test "a side from an earlier stage has to have a match in its league" {
  league = played_group + """
    knockout: Semi-final
    S1 2027-01-05 Cowes v Deal
    league: Plate
      teams: winner of Semi-final, Ely, Frome
      P1 2027-01-02 Ely v Frome

    """
  final = "knockout: Final\nF 2027-01-04 2nd in Plate v Goole"
  expect problem(league + final)
    == "8: a side that comes from an earlier stage has no match in this one"
  expect problem(league + "P2 2027-01-06 Ely v winner of Semi-final\n" + final) == ""
}

test "an alias may be on any line below the title, and changes nothing else" {
  plain = (
    played_group + "two legs: Semi\nS1 2027-01-05 Cowes v Deal\nS2 2027-01-06 Deal v Cowes"
  ).lines()
  at = each(1..=plain.size)
  cup = read((plain[..at] + ["alias: DEAL = Deal Town,Deal FC"] + plain[at..]).join("\n"))
  without = read(plain.join("\n"))
  expect cup.stages == without.stages and cup.matches == without.matches
  expect cup.spellings.get(each("deal", "deal town", "deal fc")) == "Deal"
  expect cup.spellings.get("1860 münchen") == "1860 München"
}

test "a spelling may be repeated for its own team" {
  expect problem(played_group + "alias: Brill = Brill, Bees\nalias: Brill=bees") == ""
}

test "a mistake in an alias is refused by its line" {
  bees = played_group + "alias: Brill = Bees\n"
  expect problem(bees + "alias: {each("Cowes", "Bees", "1st in Group A", "")} = Cows")
    == "7: this team isn't in the competition"
  expect problem(bees + "alias: Ashford = Ash, {each("BRILL", "bees")}")
    == "7: a spelling here belongs to another team"
  expect problem(bees + "alias: {each("Ashford", "Ashford =", "Ashford = Ash,")}")
    == "7: {expected_alias}"
  expect problem("alias: Brill = Bees\n" + played_group) == "1: expected `competition: NAME`"
}

test "an alias can't stand for its team in the competition file" {
  expect problem(played_group + "alias: Brill = Bees\nA2 2027-01-03 Bees v Ashford")
    == "7: a side here isn't in this stage"
}
