// Which row a match has to have. The claims on `place` are in these terms.
part of published

// The row is about these two teams, in either order, and gives each of them these goals.
spec fn gives_score(row: ListedRow, home: Text, away: Text, score: Score) -> Bool {
  (row.home == home and row.away == away and score == row.score)
    or (row.home == away and row.away == home and is_swapped(score, row.score))
}

spec fn days_out(row: ListedRow, view: View, at: Size) -> Int {
  fixture = view.competition.matches.get(at) else return 0
  days_from(fixture, row.date.day_number())
}

// The row has the teams that the view names for the match, is within two days of it, and needn't be
// left for another meeting of theirs.
spec fn is_for(row: ListedRow, view: View, at: Size) -> Bool {
  (some(home), some(away)) = teams_of(view, at) else return false
  ((row.home == home and row.away == away) or (row.home == away and row.away == home))
    and is_day_for(view, at, row.date.day_number())
}

// The position of the row that counts for a match.
spec fn nearest_row(view: View, at: Size, rows: [ListedRow]) -> Int? {
  claim if result is none {
    every row in rows { not is_for(row, view, at) }
  }

  // No other row for the match is nearer to its date, or as near and later in the lists.
  claim if result is some(found) {
    0 <= found < rows.size and is_for(rows[found], view, at) and every position, row in rows {
      if is_for(row, view, at) {
        days_out(rows[found], view, at) < days_out(row, view, at)
          or (days_out(rows[found], view, at) == days_out(row, view, at) and position <= found)
      }
    }
  }

  row = rows.last() else return none
  before = nearest_row(view, at, rows[..rows.size - 1])
  if not is_for(row, view, at) { return before }
  if before is some(found) and days_out(rows[found], view, at) < days_out(row, view, at) {
    return before
  }

  rows.size - 1
}

// The teams that a view names for a match.
spec fn teams_of(view: View, at: Int) -> (Text?, Text?) {
  fixture = view.competition.matches.get(at) else return (none, none)
  sides = view.competition.stages[fixture.stage].sides
  (known_team(view, sides[fixture.home]), known_team(view, sides[fixture.away]))
}

// What the rows say of a match, if a view names both of its teams.
spec fn listed_row(view: View, at: Size, rows: [ListedRow]) -> PlacedRow? {
  // A score only comes from a row within two days, and each team has its own goals.
  claim if result is some(placed) {
    any row in rows {
      days_out(row, view, at) <= 2
        and gives_score(row, placed.home, placed.away, placed.score)
        and placed.date == row.date
    }
  }

  (some(home), some(away)) = teams_of(view, at) else return none
  row = rows[try nearest_row(view, at, rows)]
  score = if row.home == home { row.score } else { row.score.swapped() }
  PlacedRow { home, away, score, date: row.date }
}

// The match has the nearest of these rows that's for it. Failing that, it has the one that's
// remembered, if that still fits.
spec fn is_placed(
  placing: Placing,
  view: View,
  at: Size,
  remembered: PlacedRows,
  rows: [ListedRow],
) -> Bool {
  fixture = view.competition.matches.get(at) else return false
  (home, away) = teams_of(view, at)
  if listed_row(view, at, rows) is some(placed) {
    return placing.fresh.has(fixture.id) and has_row(placing, fixture.id, placed)
  }

  if placing.fresh.has(fixture.id) { return false }
  kept = remembered.get(fixture.id) else return not placing.results.has(fixture.id)
  kept.fitted(home, away, view.competition) returns _
    and if kept.fitted(home, away, view.competition) is some(placed)
        and is_dated_for(view, at, kept) {
          has_row(placing, fixture.id, placed)
        } else {
          not placing.results.has(fixture.id) and placing.placed_rows.get(fixture.id) == kept
        }
}

// The file's dates give a row of this date to the match, or the row is from an older memory.
spec fn is_dated_for(view: View, at: Size, placed: PlacedRow) -> Bool {
  date = placed.date else return true
  is_day_for(view, at, date.day_number())
}

spec fn has_row(placing: Placing, id: Str, placed: PlacedRow) -> Bool {
  placing.placed_rows.get(id) == placed
    and placing.results.get(id) == DatedScore { score: placed.score, row_date: placed.date }
}

// The old name is this team's, or is no longer any team's.
spec fn is_same_team(team: Text, old_name: Text, competition: Competition) -> Bool {
  team == old_name or (competition.spellings.get(spelling_key(old_name)) else team) == team
}

spec fn is_same_result(placed: PlacedRow, kept: PlacedRow, competition: Competition) -> Bool {
  (is_same_team(placed.home, kept.home, competition)
      and is_same_team(placed.away, kept.away, competition)
      and placed.score == kept.score)
    or (is_same_team(placed.home, kept.away, competition)
      and is_same_team(placed.away, kept.home, competition)
      and is_swapped(placed.score, kept.score))
}

spec fn are_open_matches_placed(
  placing: Placing,
  seen: View,
  by_id: Results,
  remembered: PlacedRows,
  rows: [ListedRow],
) -> Bool {
  every at, fixture in seen.competition.matches {
    if at < seen.statuses.size and is_open(seen.statuses[at]) and not by_id.has(fixture.id) {
      is_placed(placing, View { ..seen, statuses: seen.statuses[..at] }, at, remembered, rows)
    }
  }
}

// All that `place` is told about results.
pub data Sources { by_id: Results, remembered: PlacedRows, rows: [ListedRow] }

// For each match that's open to the fan, the two have the same result by id, the same remembered
// row and the same nearest row, by the teams that the fan sees in it.
pub spec fn say_the_same_where_open(seen: View, one: Sources, other: Sources) -> Bool {
  every at, fixture in seen.competition.matches {
    if at < seen.statuses.size and is_open(seen.statuses[at]) {
      before = View { ..seen, statuses: seen.statuses[..at] }
      one.by_id.get(fixture.id) == other.by_id.get(fixture.id)
        and one.remembered.get(fixture.id) == other.remembered.get(fixture.id)
        and listed_row(before, at, one.rows) == listed_row(before, at, other.rows)
    }
  }
}
