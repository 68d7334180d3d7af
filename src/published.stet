// Works out which match each row of a published list is for.
import time
import ./competition { Competition, Match }
import ./reveals { stages_revealed_by }

// Returns the matches that a row can't tell apart from another on the same date. This goes by the
// calendar alone. If it went by who turned out to be playing, a hidden result would have a say.
fn indistinct_matches(competition: Competition) -> Set<Size> {
  matches = competition.matches[..]
  var meetings = Map<(time.Date, Size, Size, Size), Int>()
  for fixture in matches { meetings.increment(meeting(fixture)) }

  // A tie's matches have the same sides, so that leaves those that reveal an earlier stage.
  stage_days = Set.of(matches.map(fixture => (fixture.stage, fixture.kickoff.date)))
  var found = Set<Size>(), revealed_days = Set<(Size, time.Date)>()
  for at, fixture in reverse matches {
    date = fixture.kickoff.date
    if meetings[meeting(fixture)] > 1 or revealed_days.has((fixture.stage, date)) {
      _ = found.add(at)
    }

    for stage in stages_revealed_by(competition, at) {
      if not stage_days.has((stage, date)) { continue }
      _ = found.add(at)
      _ = revealed_days.add((stage, date))
    }
  }

  found
}

// This is the same for two matches if they're on one date and have the same two sides.
fn meeting(fixture: Match) -> (time.Date, Size, Size, Size) {
  (
    fixture.kickoff.date,
    fixture.stage,
    min(fixture.home, fixture.away),
    max(fixture.home, fixture.away),
  )
}
