// Works out which match each row of a published list is for.
part published_spec, proofs/published

import time
import ./competition { Competition, Match, has_distinct_ids }
import ./fan { Fan, Mark }
import ./lines { spelling_key }
import ./published_file { ListedRow }
import ./rivals { Calendar, days_from, is_day_for, max_days_out, meets_again }
import ./score { Score, is_swapped }
import ./screen {
  DatedScore, DatedScores, Results, agree_where_open, has_right_status, is_open, is_screening,
  keeps_secrets,
}
import ./view { Status, View, fills_in, known_team }

// A row that a match has taken, with the match's home team first. It keeps its teams and its date,
// since a correction may put others in its match, or move it. A row in a memory from before dates
// were kept has none.
pub data PlacedRow { home: Text, away: Text, score: Score, date: time.Date? = none }

pub type PlacedRows = Map<Text, PlacedRow>

// `results` has those given by id and those from rows, hidden or not. `placed_rows` is what to
// remember of the rows, and `fresh` has the ids of the matches that took one in this run.
pub data Placing { results: DatedScores, placed_rows: PlacedRows, fresh: Set<Text> = Set() }

fn Placing.give(edit self, id: Str, take placed: PlacedRow) {
  @results[id] = DatedScore { score: placed.score, row_date: placed.date }
  @placed_rows[id] = placed
}

// Gives each match that has no result by id its nearest row in `rows`, or else a past run's.
pub fn place(
  competition: Competition,
  by_id: Results,
  remembered: PlacedRows,
  rows: [ListedRow],
) -> Placing {
  // No row replaces a result that was given by id.
  claim every id, score in by_id {
    result.results.get(id) == DatedScore { score } and not result.fresh.has(id)
  }

  // A row is only forgotten for another, and only a match that takes one gains one.
  claim every id: Text {
    result.placed_rows.has(id) == (remembered.has(id) or result.fresh.has(id))
  }

  claim every id in result.fresh { competition.matches.any(fixture => fixture.id == id) }

  // Each other match has the nearest row for it, by the teams that watching everything would name.
  claim if has_distinct_ids(competition.matches)
      and having_watched_all(competition) returns watcher
      and screen.screen(competition, watcher, result.results) returns full {
    every at, fixture in competition.matches {
      by_id.has(fixture.id)
        or is_placed(result, View { competition, statuses: full[..at] }, at, remembered, rows)
    }
  }

  // For a match that's open to a fan, those are the very teams that the fan is shown.
  claim every viewer: Fan {
    if has_distinct_ids(competition.matches)
        and screen.screen(competition, viewer, result.results) returns seen {
      are_open_matches_placed(result, View { competition, statuses: seen }, by_id, remembered, rows)
    }
  }

  var placing = Placing { results: as_dated_scores(by_id), placed_rows: remembered }
  if rows.is_empty() and remembered.is_empty() { return placing }

  listing = listing_of(rows)
  calendar = Calendar(competition)
  fan = having_watched_all(competition)

  // A match's teams only depend on the matches before it, so the order of the rows doesn't matter.
  var statuses = List<Status>()
  for at, fixture in competition.matches {
    invariant statuses.size == at
    invariant every id in placing.fresh { competition.matches.any(each => each.id == id) }
    invariant every id, score in by_id {
      placing.results.get(id) == DatedScore { score } and not placing.fresh.has(id)
    }

    invariant every id: Text {
      placing.placed_rows.has(id) == (remembered.has(id) or placing.fresh.has(id))
    }

    invariant if has_distinct_ids(competition.matches) {
      is_placed_so_far(placing, View { competition, statuses }, fan, by_id, remembered, rows)
    }

    if not by_id.has(fixture.id) {
      view = View { competition, statuses }
      home = view.team(competition.home(at))
      away = view.team(competition.away(at))
      if look_up(rows, listing, calendar, view, at, home, away) is some(fresh) {
        placing.give(fixture.id, fresh)
        _ = placing.fresh.add(fixture.id)
      } else if recall(remembered, calendar, view, at, home, away) is some(kept) {
        placing.give(fixture.id, kept)
      }
    }

    statuses.push(screen.next_status(competition, fan, statuses, placing.results.get(fixture.id)))
  }

  proof screen.there_is_one_screening(competition, fan, placing.results, statuses)
  prove every viewer: Fan {
    if has_distinct_ids(competition.matches)
        and screen.screen(competition, viewer, placing.results) returns seen {
      every at in 0..seen.size {
        if is_open(seen[at]) {
          agree_on_row(View { competition, statuses: seen[..at] }, statuses[..at], at, rows)
        }
      }
    }
  } by {
    if has_distinct_ids(competition.matches)
        and screen.screen(competition, viewer, placing.results) returns seen {
      watching_all_agrees(
        competition, placing.results, viewer, seen, fan, statuses, rows, seen.size,
      )
    }
  }

  placing
}

pub fn as_dated_scores(by_id: Results) -> DatedScores {
  claim every id: Text {
    result.get(id) == by_id.get(id).map(score => DatedScore { score })
  }

  var scores = DatedScores()
  for id, score in by_id { scores[id] = DatedScore { score } }
  scores
}

fn having_watched_all(competition: Competition) -> Fan {
  claim every fixture in competition.matches { result.marks.get(fixture.id) == :watched }

  Fan { marks: Map.of(competition.matches, fixture => (fixture.id, Mark.watched)) }
}

// The position of the last row for each day and two teams, in either order.
type Listing = Map<(Int, Text, Text), Size>

fn listing_of(rows: [ListedRow]) -> Listing {
  claim is_listing_of(result, rows)

  var listing = Listing()
  for position, row in rows {
    invariant is_listing_of(listing, rows[..position])

    listing[(row.date.day_number(), row.away, row.home)] = position
    listing[(row.date.day_number(), row.home, row.away)] = position
  }

  listing
}

// Returns what the nearest row for a match says, or the later of two that are equally near.
fn look_up(
  rows: [ListedRow],
  listing: Listing,
  calendar: Calendar,
  view: View,
  at: Size,
  home_team: Text?,
  away_team: Text?,
) -> PlacedRow? {
  spec is_ready = is_listing_of(listing, rows)
    and calendar.is_of(view.competition)
    and teams_of(view, at) == (home_team, away_team)
  claim if is_ready { result == listed_row(view, at, rows) }

  (some(home), some(away)) = (home_team, away_team) else return none
  own_day = view.competition.matches[at].day()
  for distance in 0..max_days_out + 1 {
    invariant if is_ready {
      every row in rows {
        not is_for(row, view, at) or days_out(row, view, at) >= distance
      }
    }

    found = [own_day - distance, own_day + distance].filter_map(day => {
      position = try listing.get((day, home, away))
      if calendar.gives_day(view, at, day) { position } else { none }
    })

    prove if is_ready {
      every position in found {
        position < rows.size
          and is_for(rows[position], view, at)
          and days_out(rows[position], view, at) == distance
      }
    }

    prove if is_ready {
      every position, row in rows {
        if is_for(row, view, at) and days_out(row, view, at) == distance {
          found.max() is some(last) and position <= last
        }
      }
    }

    row = rows[found.max() else continue]
    prove if is_ready { nearest_row(view, at, rows) == found.max() }
    score = if row.home == home { row.score } else { row.score.swapped() }
    return PlacedRow { home, away, score, date: row.date }
  }

  none
}

// Returns a match's remembered row, if its teams and the file's dates would still give it that one.
fn recall(
  remembered: PlacedRows,
  calendar: Calendar,
  view: View,
  at: Size,
  home: Text?,
  away: Text?,
) -> PlacedRow? {
  kept = try remembered.get(view.competition.matches[at].id)
  placed = try kept.fitted(home, away, view.competition)
  if placed.date is some(date) and not calendar.gives_day(view, at, date.day_number()) {
    return none
  }

  placed
}

// Returns a remembered row as its match has it now, or none if that's between other teams. A team
// is none if its side isn't known.
fn PlacedRow.fitted(self, home: Text?, away: Text?, competition: Competition) -> PlacedRow? {
  // A team that's known has its own goals.
  claim if result is some(placed) {
    (home is none or home == placed.home)
      and (away is none or away == placed.away)
      and is_same_result(placed, self, competition)
      and placed.date == @date
  }

  // It's left as it is while its match has no other team in it.
  claim if (home is none or home == @home) and (away is none or away == @away) and @home != @away {
    result == self
  }

  placed = if home == @away or away == @home {
    PlacedRow { ..self, home: @away, away: @home, score: @score.swapped() }
  } else {
    self
  }

  if is_another_team(home, placed.home, competition)
      or is_another_team(away, placed.away, competition) {
    return none
  }

  PlacedRow { ..placed, home: home else placed.home, away: away else placed.away }
}

// A remembered name that no team goes by any more has been changed in the competition file.
fn is_another_team(team: Text?, remembered: Str, competition: Competition) -> Bool {
  team is some(name)
    and name != remembered
    and competition.spellings.get(spelling_key(remembered)) is some(owner)
    and owner != name
}
