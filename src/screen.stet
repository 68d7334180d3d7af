// Decides which results the fan may see. A result only reaches the roundup through here.
part screen_spec, proofs/screen

import time
import ./competition { Competition, Side }
import ./fan { Fan }
import ./reveals { revealed_by, reveals }
import ./score { Score }
import ./view { Status, View, fills_in, is_won_before, known_team, shows_ties_in_turn }

pub type Results = Map<Text, Score>

// A match's result as it's screened: a score, with the date of its row if it came from a list.
pub data DatedScore { score: Score, row_date: time.Date? = none }

pub type DatedScores = Map<Text, DatedScore>

// Says why the next match's result is closed to the fan, or returns none if it's open. This isn't
// given the results, so it can only go by what the fan may know of the earlier matches.
fn reason_to_close(competition: Competition, fan: Fan, earlier: [Status]) -> Status? {
  at = earlier.size
  view = View { competition, statuses: earlier }
  is_clear = revealed_by(competition, at).all(other => earlier[other].is_settled())
  if is_clear and view.is_unneeded(at) { return :not_needed }

  home = view.team(competition.home(at))
  away = view.team(competition.away(at))
  if fan.protects(competition.matches[at].id, home, away) { return :protected }
  if is_clear { none } else { :held }
}

// Says whether the next match's row is late. That's one that's dated after the days that the fan
// gave up on, for a match that they would be protected from otherwise.
fn is_late_row(competition: Competition, fan: Fan, earlier: [Status], dated: DatedScore) -> Bool {
  at = earlier.size
  id = competition.matches[at].id
  view = View { competition, statuses: earlier }
  dated.row_date is some(played)
    and fan.gave_up_before(id, played)
    and fan.would_protect(id, view.team(competition.home(at)), view.team(competition.away(at)))
}

pub fn next_status(
  competition: Competition,
  fan: Fan,
  earlier: [Status],
  found: DatedScore?,
) -> Status {
  if reason_to_close(competition, fan, earlier) is some(closed) { return closed }
  dated = found else return :awaited
  if is_late_row(competition, fan, earlier, dated) { :awaited } else { :shown(dated.score) }
}

// Returns each match's status.
pub fn screen(competition: Competition, fan: Fan, results: DatedScores) -> List<Status> {
  claim is_screening(competition, fan, results, result)

  // A score that's shown is that match's own.
  claim every at, fixture in competition.matches {
    if result[at] is :shown(score) { results.get(fixture.id)?.score == score }
  }

  // Giving up never lets out a row that's dated after the last day that it covers.
  claim every at in 0..result.size {
    if result[at] is :shown(_) { not has_late_row(competition, fan, results, result, at) }
  }

  // What the fan wants to watch is protected, unless they've seen that it won't be played, and
  // nothing else is.
  claim every at in 0..result.size {
    result[at] is :not_needed
      or (result[at] is :protected) == is_wanted(competition, fan, result, at)
  }

  // A match is only dropped as not needed if the fan has seen a side win its tie.
  claim every at in 0..result.size {
    if result[at] is :not_needed {
      is_won_before(View { competition, statuses: result[..at] }, at)
    }
  }

  // Nothing is let out that would reveal a match that the fan hasn't seen.
  claim keeps_secrets(competition, result)

  // Any other match is open, once there's nothing left for it to reveal. That's one that the fan is
  // done with, or one between teams that they don't follow. Only a late row is kept back.
  claim every at, fixture in competition.matches {
    if not is_wanted(competition, fan, result, at) and every earlier in 0..at {
      if reveals(competition, at, earlier) { result[earlier].is_settled() }
    } {
      result[at] is :not_needed
        or result[at] is :shown(_)
        or (result[at] is :awaited
          and (not results.has(fixture.id) or has_late_row(competition, fan, results, result, at)))
    }
  }

  var statuses = List<Status>()
  for done, fixture in competition.matches {
    // Each status comes from those before it, and from its own result only if that's open.
    invariant statuses.size == done
    invariant every at in 0..done { has_right_status(competition, fan, results, statuses, at) }

    statuses.push(next_status(competition, fan, statuses, results.get(fixture.id)))
  }

  statuses
}
