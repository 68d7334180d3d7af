// Why forgetting results and then adding others does what memory_spec.stet describes.
part of memory

proof fn only_what_is_given_changes(
  one: Results,
  other: Results,
  result_lines: [ResultLine],
  id: Str,
) {
  claim latest_score(one, result_lines, id)
    == if is_given(result_lines, id) { latest_score(other, result_lines, id) } else { one.get(id) }
}

// When a hidden result was given, or whether it was, has no say in what the fan is told is
// withdrawn.
pub proof fn only_shown_days_count(
  one: Season,
  result_lines: [ResultLine],
  other: Season,
  other_lines: [ResultLine],
  competition: Competition,
  today: time.Date,
) {
  require identical(one.reported, other.reported), identical(one.lineups, other.lineups)
  require agree_on_shown_days(one, other)
  claim identical(
    one.updated(result_lines, competition, today).forgotten,
    other.updated(other_lines, competition, today).forgotten,
  )

  if one.updated(result_lines, competition, today) returns update {
    same_reports_are_outdated(one, other, competition.matches, update.taken_over)
  }
}

proof fn same_reports_are_outdated(
  one: Season,
  other: Season,
  matches: [Match],
  taken_over: Set<Text>,
) {
  require identical(one.reported, other.reported), agree_on_shown_days(one, other)
  claim identical(
    one.reported_among(one.outdated_ids(matches, taken_over)),
    other.reported_among(other.outdated_ids(matches, taken_over)),
  )

  outdated = one.outdated_ids(matches, taken_over)
  other_outdated = other.outdated_ids(matches, taken_over)
  filter_same(one.reported.keys(), id => outdated.has(id), id => other_outdated.has(id))
}
