// Which row a match has to have. The claims on `place` are in these terms.
part of published

// The row is about this meeting, in either order, and gives each team these goals.
spec fn gives_score(row: Row, date: time.Date, home: Text, away: Text, score: Score) -> Bool {
  row.date == date
    and ((row.home == home and row.away == away and score == row.score)
      or (row.home == away and row.away == home and is_swapped(score, row.score)))
}

// What the last row for a meeting says of it.
spec fn listed_score(rows: [Row], date: time.Date, home: Text, away: Text) -> Score? {
  claim if result is some(score) {
    any row in rows { gives_score(row, date, home, away, score) }
  }

  row = rows.last() else return none
  if row.date == date and row.home == home and row.away == away { return row.score }
  if row.date == date and row.home == away and row.away == home { return row.score.swapped() }
  listed_score(rows[..rows.size - 1], date, home, away)
}

// The teams that a view names for a match.
spec fn teams_of(view: View, at: Int) -> (Text?, Text?) {
  fixture = view.competition.matches.get(at) else return (none, none)
  sides = view.competition.stages[fixture.stage].sides
  (known_team(view, sides[fixture.home]), known_team(view, sides[fixture.away]))
}

// What the rows say of a match, if a view names both of its teams.
spec fn listed_line(view: View, at: Int, rows: [Row]) -> Scoreline? {
  fixture = try view.competition.matches.get(at)
  (some(home), some(away)) = teams_of(view, at) else return none
  Scoreline { home, away, score: try listed_score(rows, fixture.kickoff.date, home, away) }
}

// The match has the last of these rows that's for it, unless it can't be told apart from another.
// Failing that, it has the one that's remembered, if that still fits.
spec fn is_placed(
  placing: Placing,
  view: View,
  at: Size,
  remembered: Scorelines,
  rows: [Row],
) -> Bool {
  fixture = view.competition.matches.get(at) else return false
  (home, away) = teams_of(view, at)
  listed = listed_line(view, at, rows)
  if listed is some(line)
      and indistinct_matches(view.competition) returns _
      and not indistinct_matches(view.competition).has(at) {
    return placing.fresh.has(fixture.id) and has_line(placing, fixture.id, line)
  }

  if placing.fresh.has(fixture.id) { return false }
  kept = remembered.get(fixture.id) else return not placing.results.has(fixture.id)
  kept.fitted(home, away, view.competition) returns _
    and match kept.fitted(home, away, view.competition) {
      some(line) => has_line(placing, fixture.id, line)
      none => not placing.results.has(fixture.id) and placing.scorelines.get(fixture.id) == kept
    }
}

spec fn has_line(placing: Placing, id: Str, line: Scoreline) -> Bool {
  placing.scorelines.get(id) == line and placing.results.get(id) == line.score
}

// The old name is this team's, or is no longer any team's.
spec fn is_same_team(team: Text, old_name: Text, competition: Competition) -> Bool {
  team == old_name or (competition.spellings.get(unicode.name_key(old_name)) else team) == team
}

spec fn is_same_result(line: Scoreline, kept: Scoreline, competition: Competition) -> Bool {
  (is_same_team(line.home, kept.home, competition)
      and is_same_team(line.away, kept.away, competition)
      and line.score == kept.score)
    or (is_same_team(line.home, kept.away, competition)
      and is_same_team(line.away, kept.home, competition)
      and is_swapped(line.score, kept.score))
}

spec fn are_open_matches_placed(
  placing: Placing,
  seen: View,
  by_id: Results,
  remembered: Scorelines,
  rows: [Row],
) -> Bool {
  every at, fixture in seen.competition.matches {
    if at < seen.statuses.size and is_open(seen.statuses[at]) and not by_id.has(fixture.id) {
      is_placed(placing, View { ..seen, statuses: seen.statuses[..at] }, at, remembered, rows)
    }
  }
}

// All that `place` is told about results.
pub data Sources { by_id: Results, remembered: Scorelines, rows: [Row] }

// For each match that's open to the fan, the two have the same result by id, the same remembered
// row and the same last row for its date and the teams that the fan sees in it.
pub spec fn say_the_same_where_open(seen: View, one: Sources, other: Sources) -> Bool {
  every at, fixture in seen.competition.matches {
    if at < seen.statuses.size and is_open(seen.statuses[at]) {
      before = View { ..seen, statuses: seen.statuses[..at] }
      one.by_id.get(fixture.id) == other.by_id.get(fixture.id)
        and one.remembered.get(fixture.id) == other.remembered.get(fixture.id)
        and listed_line(before, at, one.rows) == listed_line(before, at, other.rows)
    }
  }
}
