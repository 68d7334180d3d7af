// Decides which results the fan may see. A result only reaches the roundup through here.
import time
import ./competition { Competition, Side }
import ./fan { Fan }
import ./reveals { revealed_by, reveals }
import ./score { Score }
import ./view { Status, View, fills_in, is_won_before, known_team, shows_ties_in_turn }

pub type Results = Map<Text, Score>

// A match's result as it's screened: a score, with the date of its row if it came from a list.
pub data DatedScore { score: Score, row_date: time.Date? = none }

pub type DatedScores = Map<Text, DatedScore>

// Says why the next match's result is closed to the fan, or returns none if it's open. This isn't
// given the results, so it can only go by what the fan may know of the earlier matches.
fn reason_to_close(competition: Competition, fan: Fan, earlier: [Status]) -> Status? {
  at = earlier.size
  view = View { competition, statuses: earlier }
  is_clear = revealed_by(competition, at).all(other => earlier[other].is_settled())
  if is_clear and view.is_unneeded(at) { return :not_needed }

  home = view.team(competition.home(at))
  away = view.team(competition.away(at))
  if fan.protects(competition.matches[at].id, home, away) { return :protected }
  if is_clear { none } else { :held }
}

// Says whether the next match's row is late. That's one that's dated after the days that the fan
// gave up on, for a match that they would be protected from otherwise.
fn is_late_row(competition: Competition, fan: Fan, earlier: [Status], dated: DatedScore) -> Bool {
  at = earlier.size
  id = competition.matches[at].id
  view = View { competition, statuses: earlier }
  dated.row_date is some(played)
    and fan.gave_up_before(id, played)
    and fan.would_protect(id, view.team(competition.home(at)), view.team(competition.away(at)))
}

pub fn next_status(
  competition: Competition,
  fan: Fan,
  earlier: [Status],
  found: DatedScore?,
) -> Status {
  if reason_to_close(competition, fan, earlier) is some(closed) { return closed }
  dated = found else return :awaited
  if is_late_row(competition, fan, earlier, dated) { :awaited } else { :shown(dated.score) }
}

pub spec fn has_right_status(
  competition: Competition,
  fan: Fan,
  results: DatedScores,
  statuses: [Status],
  at: Int,
) -> Bool {
  found = results.get(competition.matches[at].id)
  next_status(competition, fan, statuses[..at], found) returns _
    and next_status(competition, fan, statuses[..at], found) == statuses[at]
}

pub spec fn is_screening(
  competition: Competition,
  fan: Fan,
  results: DatedScores,
  statuses: [Status],
) -> Bool {
  statuses.size == competition.matches.size
    and every at in 0..statuses.size { has_right_status(competition, fan, results, statuses, at) }
}

// Returns each match's status.
pub fn screen(competition: Competition, fan: Fan, results: DatedScores) -> List<Status> {
  claim is_screening(competition, fan, results, result)

  // A score that's shown is that match's own.
  claim every at, fixture in competition.matches {
    if result[at] is :shown(score) { results.get(fixture.id)?.score == score }
  }

  // Giving up never lets out a row that's dated after the last day that it covers.
  claim every at in 0..result.size {
    if result[at] is :shown(_) { not has_late_row(competition, fan, results, result, at) }
  }

  // What the fan wants to watch is protected, unless they've seen that it won't be played, and
  // nothing else is.
  claim every at in 0..result.size {
    result[at] is :not_needed
      or (result[at] is :protected) == is_wanted(competition, fan, result, at)
  }

  // A match is only dropped as not needed if the fan has seen a side win its tie.
  claim every at in 0..result.size {
    if result[at] is :not_needed {
      is_won_before(View { competition, statuses: result[..at] }, at)
    }
  }

  // Nothing is let out that would reveal a match that the fan hasn't seen.
  claim keeps_secrets(competition, result)

  // Any other match is open, once there's nothing left for it to reveal. That's one that the fan is
  // done with, or one between teams that they don't follow. Only a late row is kept back.
  claim every at, fixture in competition.matches {
    if not is_wanted(competition, fan, result, at) and every earlier in 0..at {
      if reveals(competition, at, earlier) { result[earlier].is_settled() }
    } {
      result[at] is :not_needed
        or result[at] is :shown(_)
        or (result[at] is :awaited
          and (not results.has(fixture.id) or has_late_row(competition, fan, results, result, at)))
    }
  }

  var statuses = List<Status>()
  for done, fixture in competition.matches {
    // Each status comes from those before it, and from its own result only if that's open.
    invariant statuses.size == done
    invariant every at in 0..done { has_right_status(competition, fan, results, statuses, at) }

    statuses.push(next_status(competition, fan, statuses, results.get(fixture.id)))
  }

  statuses
}

// A mark decides. Without one, the fan wants every match but those that they know to be between
// teams that they don't follow.
spec fn is_wanted(competition: Competition, fan: Fan, statuses: [Status], at: Int) -> Bool {
  match fan.marks.get(competition.matches[at].id) {
    some(mark) => mark == :saved
    none => is_wanted_unmarked(competition, fan, statuses, at)
  }
}

spec fn is_wanted_unmarked(
  competition: Competition,
  fan: Fan,
  statuses: [Status],
  at: Int,
) -> Bool {
  fixture = competition.matches[at]
  sides = competition.stages[fixture.stage].sides
  seen = View { competition, statuses: statuses[..at] }
  fan.following.size == 0
    or may_be_followed(fan, seen, sides[fixture.home])
    or may_be_followed(fan, seen, sides[fixture.away])
}

// The fan would want the match but for giving up, which doesn't cover the date of its row. This is
// the spec of `is_late_row`, and is kept apart from it on purpose.
pub spec fn has_late_row(
  competition: Competition,
  fan: Fan,
  results: DatedScores,
  statuses: [Status],
  at: Int,
) -> Bool {
  id = competition.matches[at].id
  played = results.get(id)?.row_date else return false
  if fan.last_days.get(id) is some(day) and played <= day { return false }
  fan.marks.get(id) == :given_up
    and (fan.once_saved.has(id) or is_wanted_unmarked(competition, fan, statuses, at))
}

spec fn may_be_followed(fan: Fan, seen: View, side: Side) -> Bool {
  team = known_team(seen, side) else return true
  fan.following.has(team)
}

// Say that `truth` is how the matches really ended, including those that the fan hasn't seen. Every
// unmarked match that this puts a followed team in is protected, in whichever round it is.
pub proof fn a_followed_team_is_protected(
  competition: Competition,
  fan: Fan,
  results: DatedScores,
  truth: [Status],
  at: Size,
  side: Side,
) {
  require at < competition.matches.size, not fan.marks.has(competition.matches[at].id)

  spec fixture = competition.matches[at]
  spec sides = competition.stages[fixture.stage].sides

  require side == sides[fixture.home] or side == sides[fixture.away]
  require known_team(View { competition, statuses: truth }, side) is some(team)
    and fan.following.has(team)

  claim if screen(competition, fan, results) returns statuses and fills_in(truth, statuses) {
    statuses[at] is :protected | :not_needed
  }

  if screen(competition, fan, results) returns statuses and fills_in(truth, statuses) {
    seen = View { competition, statuses: statuses[..at] }

    view.a_known_team_is_right(seen, truth, side)

    // Either the fan doesn't know this side yet, or they know that it's their team.
    prove is_wanted(competition, fan, statuses, at)
  }
}

pub spec fn keeps_secrets(competition: Competition, statuses: [Status]) -> Bool {
  every later in 0..statuses.size {
    every earlier in 0..statuses.size {
      if statuses[later] is not (:protected | :held) and reveals(competition, later, earlier) {
        statuses[earlier] is :shown(_) | :not_needed
      }
    }
  }
}

pub spec fn is_open(status: Status) -> Bool { status is :shown(_) | :awaited }

// The two sets of results may differ in any way for a match that's closed to the fan, even in
// whether they have a result for it.
pub spec fn agree_where_open(
  competition: Competition,
  statuses: [Status],
  one: DatedScores,
  other: DatedScores,
) -> Bool {
  every at, fixture in competition.matches {
    if at < statuses.size and is_open(statuses[at]) { one.get(fixture.id) == other.get(fixture.id) }
  }
}

pub proof fn closed_results_change_nothing(
  competition: Competition,
  fan: Fan,
  one: DatedScores,
  other: DatedScores,
) {
  claim if screen(competition, fan, one) returns first
      and screen(competition, fan, other) returns second {
    if agree_where_open(competition, first, one, other) { first == second }
  }

  if screen(competition, fan, one) returns first
      and screen(competition, fan, other) returns second {
    if agree_where_open(competition, first, one, other) {
      same_so_far(competition, fan, one, other, first, second, first.size)
    }
  }
}

// The second set of results is the first, less any of its late rows.
pub spec fn lacks_only_late_rows(
  competition: Competition,
  fan: Fan,
  statuses: [Status],
  one: DatedScores,
  other: DatedScores,
) -> Bool {
  statuses.size == competition.matches.size and every at, fixture in competition.matches {
    one.get(fixture.id) == other.get(fixture.id)
      or (has_late_row(competition, fan, one, statuses, at) and not other.has(fixture.id))
  }
}

pub proof fn late_rows_change_no_status(
  competition: Competition,
  fan: Fan,
  one: DatedScores,
  other: DatedScores,
) {
  claim if screen(competition, fan, one) returns first
      and screen(competition, fan, other) returns second {
    if lacks_only_late_rows(competition, fan, first, one, other) { first == second }
  }

  if screen(competition, fan, one) returns first {
    there_is_one_screening(competition, fan, other, first)
  }
}

pub proof fn there_is_one_screening(
  competition: Competition,
  fan: Fan,
  results: DatedScores,
  statuses: [Status],
) {
  claim if is_screening(competition, fan, results, statuses)
      and screen(competition, fan, results) returns found {
    found == statuses
  }

  if is_screening(competition, fan, results, statuses)
      and screen(competition, fan, results) returns found {
    same_so_far(competition, fan, results, results, found, statuses, found.size)
  }
}

proof fn same_so_far(
  competition: Competition,
  fan: Fan,
  one: DatedScores,
  other: DatedScores,
  first: [Status],
  second: [Status],
  count: Size,
) {
  require count <= competition.matches.size
  require is_screening(competition, fan, one, first), is_screening(competition, fan, other, second)
  require agree_where_open(competition, first, one, other)
  claim first[..count] == second[..count]

  if count > 0 {
    same_so_far(competition, fan, one, other, first, second, count - 1)
  }
}
