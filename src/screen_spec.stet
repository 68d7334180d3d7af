// Which status each match has to have. The claims on `screen` are in these terms.
part of screen

pub spec fn has_right_status(
  competition: Competition,
  fan: Fan,
  results: DatedScores,
  statuses: [Status],
  at: Int,
) -> Bool {
  found = results.get(competition.matches[at].id)
  next_status(competition, fan, statuses[..at], found) returns _
    and next_status(competition, fan, statuses[..at], found) == statuses[at]
}

pub spec fn is_screening(
  competition: Competition,
  fan: Fan,
  results: DatedScores,
  statuses: [Status],
) -> Bool {
  statuses.size == competition.matches.size
    and every at in 0..statuses.size { has_right_status(competition, fan, results, statuses, at) }
}

// A mark decides. Without one, the fan wants every match but those that they know to be between
// teams that they don't follow.
spec fn is_wanted(competition: Competition, fan: Fan, statuses: [Status], at: Int) -> Bool {
  match fan.marks.get(competition.matches[at].id) {
    some(mark) => mark == :saved
    none => is_wanted_unmarked(competition, fan, statuses, at)
  }
}

spec fn is_wanted_unmarked(
  competition: Competition,
  fan: Fan,
  statuses: [Status],
  at: Int,
) -> Bool {
  fixture = competition.matches[at]
  sides = competition.stages[fixture.stage].sides
  seen = View { competition, statuses: statuses[..at] }
  fan.following.size == 0
    or may_be_followed(fan, seen, sides[fixture.home])
    or may_be_followed(fan, seen, sides[fixture.away])
}

spec fn may_be_followed(fan: Fan, seen: View, side: Side) -> Bool {
  team = known_team(seen, side) else return true
  fan.following.has(team)
}

// The fan would want the match but for giving up, which doesn't cover the date of its row. This is
// the spec of `is_late_row`, and is kept apart from it on purpose.
pub spec fn has_late_row(
  competition: Competition,
  fan: Fan,
  results: DatedScores,
  statuses: [Status],
  at: Int,
) -> Bool {
  id = competition.matches[at].id
  played = results.get(id)?.row_date else return false
  if fan.last_days.get(id) is some(day) and played <= day { return false }
  fan.marks.get(id) == :given_up
    and (fan.once_saved.has(id) or is_wanted_unmarked(competition, fan, statuses, at))
}

pub spec fn keeps_secrets(competition: Competition, statuses: [Status]) -> Bool {
  every later in 0..statuses.size {
    every earlier in 0..statuses.size {
      if statuses[later] is not (:protected | :held) and reveals(competition, later, earlier) {
        statuses[earlier] is :shown(_) | :not_needed
      }
    }
  }
}

pub spec fn is_open(status: Status) -> Bool { status is :shown(_) | :awaited }

// The two sets of results may differ in any way for a match that's closed to the fan, even in
// whether they have a result for it.
pub spec fn agree_where_open(
  competition: Competition,
  statuses: [Status],
  one: DatedScores,
  other: DatedScores,
) -> Bool {
  every at, fixture in competition.matches {
    if at < statuses.size and is_open(statuses[at]) { one.get(fixture.id) == other.get(fixture.id) }
  }
}

// The second set of results is the first, less any of its late rows.
pub spec fn lacks_only_late_rows(
  competition: Competition,
  fan: Fan,
  statuses: [Status],
  one: DatedScores,
  other: DatedScores,
) -> Bool {
  statuses.size == competition.matches.size and every at, fixture in competition.matches {
    one.get(fixture.id) == other.get(fixture.id)
      or (has_late_row(competition, fan, one, statuses, at) and not other.has(fixture.id))
  }
}
