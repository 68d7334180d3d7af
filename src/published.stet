// Works out which match each row of a published list is for.
import time
import unicode
import ./competition { Competition, Match }
import ./fan { Fan, Mark }
import ./published_file { Row }
import ./reveals { stages_revealed_by }
import ./score { Score }
import ./screen { Results }
import ./view { Status, View }

// A row's result keeps its teams, since a correction may put others in its match.
pub data Scoreline { home: Text, away: Text, score: Score }

pub type Scorelines = Map<Text, Scoreline>

// `results` has those given by id and those from rows, hidden or not. `scorelines` is what to
// remember of the rows, and `fresh` has the ids of the matches that took one in this run.
pub data Placing { results: Results, scorelines: Scorelines, fresh: Set<Text> = Set() }

// Gives each match that has no result by id its latest row, from `rows` or else from a past run.
pub fn place(
  competition: Competition,
  by_id: Results,
  remembered: Scorelines,
  rows: [Row],
) -> Placing {
  var placing = Placing { results: by_id, scorelines: remembered }
  if rows.is_empty() and remembered.is_empty() { return placing }

  listing = listing_of(rows)
  indistinct = indistinct_matches(competition)
  fan = having_watched_all(competition)

  // A match's teams only depend on the matches before it, so the order of the rows doesn't matter.
  var statuses = List<Status>()
  for at, fixture in competition.matches {
    if not by_id.has(fixture.id) {
      view = View { competition, statuses }
      home = view.team(competition.home(at))
      away = view.team(competition.away(at))
      fresh = if indistinct.has(at) {
        none
      } else {
        look_up(listing, fixture.kickoff.date, home, away)
      }

      if fresh is not none { _ = placing.fresh.add(fixture.id) }
      if (fresh else remembered.get(fixture.id)?.fitted(home, away, competition)) is some(line) {
        placing.results[fixture.id] = line.score
        placing.scorelines[fixture.id] = line
      }
    }

    statuses.push(screen.next_status(competition, fan, statuses, placing.results.get(fixture.id)))
  }

  placing
}

fn having_watched_all(competition: Competition) -> Fan {
  Fan { marks: Map.of(competition.matches, fixture => (fixture.id, Mark.watched)) }
}

// The latest score for each date, home team and away team.
type Listing = Map<(time.Date, Text, Text), Score>

fn listing_of(rows: [Row]) -> Listing {
  var listing = Listing()
  for row in rows {
    listing[(row.date, row.away, row.home)] = row.score.swapped()
    listing[(row.date, row.home, row.away)] = row.score
  }

  listing
}

fn look_up(listing: Listing, date: time.Date, home: Text?, away: Text?) -> Scoreline? {
  Scoreline { home: try home, away: try away, score: try listing.get((date, try home, try away)) }
}

// Returns a remembered row as its match has it now, or none if that's between other teams. A team
// is none if its side isn't known.
fn Scoreline.fitted(self, home: Text?, away: Text?, competition: Competition) -> Scoreline? {
  line = if home == @away or away == @home {
    Scoreline { home: @away, away: @home, score: @score.swapped() }
  } else {
    self
  }

  if is_another_team(home, line.home, competition)
      or is_another_team(away, line.away, competition) {
    return none
  }

  Scoreline { home: home else line.home, away: away else line.away, score: line.score }
}

// A remembered name that no team goes by any more has been changed in the competition file.
fn is_another_team(team: Text?, remembered: Str, competition: Competition) -> Bool {
  team is some(name)
    and name != remembered
    and competition.spellings.get(unicode.name_key(remembered)) is some(owner)
    and owner != name
}

// Returns the matches that a row can't tell apart from another on the same date. This goes by the
// calendar alone. If it went by who turned out to be playing, a hidden result would have a say.
fn indistinct_matches(competition: Competition) -> Set<Size> {
  matches = competition.matches[..]
  var meetings = Map<(time.Date, Size, Size, Size), Int>()
  for fixture in matches { meetings.increment(meeting(fixture)) }

  // A tie's matches have the same sides, so that leaves those that reveal an earlier stage.
  stage_days = Set.of(matches.map(fixture => (fixture.stage, fixture.kickoff.date)))
  var found = Set<Size>(), revealed_days = Set<(Size, time.Date)>()
  for at, fixture in reverse matches {
    date = fixture.kickoff.date
    if meetings[meeting(fixture)] > 1 or revealed_days.has((fixture.stage, date)) {
      _ = found.add(at)
    }

    for stage in stages_revealed_by(competition, at) {
      if not stage_days.has((stage, date)) { continue }
      _ = found.add(at)
      _ = revealed_days.add((stage, date))
    }
  }

  found
}

// This is the same for two matches if they're on one date and have the same two sides.
fn meeting(fixture: Match) -> (time.Date, Size, Size, Size) {
  (
    fixture.kickoff.date,
    fixture.stage,
    min(fixture.home, fixture.away),
    max(fixture.home, fixture.away),
  )
}
