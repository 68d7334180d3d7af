// Why forgetting results and then adding others does what memory_spec.stet describes.
part of memory

spec fn is_rid_of_outdated(
  after: Season,
  before: Season,
  matches: [Match],
  taken_over: Set<Text>,
) -> Bool {
  every id: Text {
    if is_outdated(before, matches, taken_over, id) {
      not after.results.has(id) and not after.scorelines.has(id) and not after.last_days.has(id)
    } else {
      after.results.get(id) == before.results.get(id)
        and after.scorelines.get(id) == before.scorelines.get(id)
        and after.last_days.get(id) == before.last_days.get(id)
    }
  }
}

proof fn only_what_is_given_changes(one: Results, other: Results, entries: [Entry], id: Str) {
  claim latest_score(one, entries, id)
    == if is_given(entries, id) { latest_score(other, entries, id) } else { one.get(id) }
}

// When a hidden result was given, or whether it was, has no say in what the fan is told is
// withdrawn.
pub proof fn only_shown_days_count(
  one: Season,
  other: Season,
  matches: [Match],
  taken_over: Set<Text>,
) {
  require identical(one.reported, other.reported), agree_on_shown_days(one, other)
  claim identical(
    one.outdated_reports(matches, taken_over),
    other.outdated_reports(matches, taken_over),
  )

  filter_same(
    matches,
    fixture => one.reported.has(fixture.id) and one.is_new_match(fixture, taken_over),
    fixture => other.reported.has(fixture.id) and other.is_new_match(fixture, taken_over),
  )
}
