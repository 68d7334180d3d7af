// Why a followed team is always protected, and why closed results and late rows change no status.
part of screen

// Say that `truth` is how the matches really ended, including those that the fan hasn't seen. Every
// unmarked match that this puts a followed team in is protected, in whichever round it is.
pub proof fn a_followed_team_is_protected(
  competition: Competition,
  fan: Fan,
  results: DatedScores,
  truth: [Status],
  at: Size,
  side: Side,
) {
  require at < competition.matches.size, not fan.marks.has(competition.matches[at].id)

  spec fixture = competition.matches[at]
  spec sides = competition.stages[fixture.stage].sides

  require side == sides[fixture.home] or side == sides[fixture.away]
  require known_team(View { competition, statuses: truth }, side) is some(team)
    and fan.following.has(team)

  claim if screen(competition, fan, results) returns statuses and fills_in(truth, statuses) {
    statuses[at] is :protected | :not_needed
  }

  if screen(competition, fan, results) returns statuses and fills_in(truth, statuses) {
    seen = View { competition, statuses: statuses[..at] }

    view.a_known_team_is_right(seen, truth, side)

    // Either the fan doesn't know this side yet, or they know that it's their team.
    prove is_wanted(competition, fan, statuses, at)
  }
}

pub proof fn closed_results_change_nothing(
  competition: Competition,
  fan: Fan,
  one: DatedScores,
  other: DatedScores,
) {
  claim if screen(competition, fan, one) returns first
      and screen(competition, fan, other) returns second {
    if agree_where_open(competition, first, one, other) { first == second }
  }

  if screen(competition, fan, one) returns first
      and screen(competition, fan, other) returns second {
    if agree_where_open(competition, first, one, other) {
      same_so_far(competition, fan, one, other, first, second, first.size)
    }
  }
}

pub proof fn late_rows_change_no_status(
  competition: Competition,
  fan: Fan,
  one: DatedScores,
  other: DatedScores,
) {
  claim if screen(competition, fan, one) returns first
      and screen(competition, fan, other) returns second {
    if lacks_only_late_rows(competition, fan, first, one, other) { first == second }
  }

  if screen(competition, fan, one) returns first {
    there_is_one_screening(competition, fan, other, first)
  }
}

pub proof fn there_is_one_screening(
  competition: Competition,
  fan: Fan,
  results: DatedScores,
  statuses: [Status],
) {
  claim if is_screening(competition, fan, results, statuses)
      and screen(competition, fan, results) returns found {
    found == statuses
  }

  if is_screening(competition, fan, results, statuses)
      and screen(competition, fan, results) returns found {
    same_so_far(competition, fan, results, results, found, statuses, found.size)
  }
}

proof fn same_so_far(
  competition: Competition,
  fan: Fan,
  one: DatedScores,
  other: DatedScores,
  first: [Status],
  second: [Status],
  count: Size,
) {
  require count <= competition.matches.size
  require is_screening(competition, fan, one, first), is_screening(competition, fan, other, second)
  require agree_where_open(competition, first, one, other)
  claim first[..count] == second[..count]

  if count > 0 {
    same_so_far(competition, fan, one, other, first, second, count - 1)
  }
}
