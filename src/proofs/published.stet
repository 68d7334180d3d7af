// Why the rows for hidden matches have no say in which row an open match has, though its teams are
// worked out from every result.
part of published

// What two runs' lists say of the matches that are closed to a fan may differ in any way, and so
// may what's remembered or given by id for those. The matches that are open still have the same
// results.
pub proof fn closed_rows_change_nothing(
  competition: Competition,
  fan: Fan,
  one: Sources,
  other: Sources,
) {
  require has_distinct_ids(competition.matches)
  claim if place(competition, one.by_id, one.remembered, one.rows) returns first
      and place(competition, other.by_id, other.remembered, other.rows) returns second
      and screen.screen(competition, fan, first.results) returns seen
      and screen.screen(competition, fan, second.results) returns _ {
    if say_the_same_where_open(View { competition, statuses: seen }, one, other) {
      agree_where_open(competition, seen, first.results, second.results)
    }
  }

  if place(competition, one.by_id, one.remembered, one.rows) returns first
      and place(competition, other.by_id, other.remembered, other.rows) returns second
      and screen.screen(competition, fan, first.results) returns seen
      and screen.screen(competition, fan, second.results) returns other_seen
      and say_the_same_where_open(View { competition, statuses: seen }, one, other) {
    placed_alike_so_far(competition, fan, one, first, seen, other, second, other_seen, seen.size)
  }
}

// Two meetings of the same sides never share a row. Neither takes one that could be the other's,
// apart from those on its own date.
pub proof fn meetings_keep_their_rows(
  view: View,
  other_view: View,
  at: Size,
  other: Size,
  row: ListedRow,
) {
  require identical(view.competition, other_view.competition)

  spec matches = view.competition.matches

  require at < matches.size, other < matches.size, meets_again(matches[at], matches[other])
  require is_for(row, view, at)

  claim not is_for(row, other_view, other)
  claim days_out(row, view, at) == 0 or days_out(row, view, other) > 2
}

spec fn is_listing_of(listing: Listing, rows: [ListedRow]) -> Bool {
  (every key, position in listing {
    position < rows.size
      and (key == (rows[position].date.day_number(), rows[position].home, rows[position].away)
        or key == (rows[position].date.day_number(), rows[position].away, rows[position].home))
  })
    and every position, row in rows {
      (listing.get((row.date.day_number(), row.home, row.away)) is some(last) and position <= last)
        and listing.get((row.date.day_number(), row.away, row.home)) is some(turned)
        and position <= turned
    }
}

// With these other statuses, the match has the same teams, the same days and the same row.
spec fn agree_on_row(seen: View, full: [Status], at: Size, rows: [ListedRow]) -> Bool {
  full_view = View { competition: seen.competition, statuses: full }
  teams_of(seen, at) == teams_of(full_view, at)
    and listed_row(seen, at, rows) == listed_row(full_view, at, rows)
    and every day: Int { is_day_for(seen, at, day) == is_day_for(full_view, at, day) }
}

spec fn is_untouched(placing: Placing, id: Str, by_id: Results, remembered: PlacedRows) -> Bool {
  placing.results.get(id) == by_id.get(id).map(score => DatedScore { score })
    and placing.placed_rows.get(id) == remembered.get(id)
    and not placing.fresh.has(id)
}

// The matches that have a status have their rows too, and the rest are as they were.
spec fn is_placed_so_far(
  placing: Placing,
  view: View,
  watcher: Fan,
  by_id: Results,
  remembered: PlacedRows,
  rows: [ListedRow],
) -> Bool {
  matches = view.competition.matches
  done = min(view.statuses.size, matches.size)
  (every at in done..matches.size { is_untouched(placing, matches[at].id, by_id, remembered) })
    and (every at in 0..done {
      has_right_status(view.competition, watcher, placing.results, view.statuses, at)
    })
    and every at in 0..done {
      by_id.has(matches[at].id)
        or is_placed(placing, View { ..view, statuses: view.statuses[..at] }, at, remembered, rows)
    }
}

// Having watched everything changes nothing about a match that's already open or settled, since the
// fan has seen all that it depends on.
proof fn watching_all_agrees(
  competition: Competition,
  results: DatedScores,
  fan: Fan,
  seen: [Status],
  watcher: Fan,
  full: [Status],
  rows: [ListedRow],
  count: Size,
) {
  require is_screening(competition, fan, results, seen), keeps_secrets(competition, seen)
  require is_screening(competition, watcher, results, full), count <= seen.size
  require every fixture in competition.matches { watcher.marks.get(fixture.id) == :watched }
  claim fills_in(full[..count], seen[..count])
  claim every at in 0..count {
    if is_open(seen[at]) {
      agree_on_row(View { competition, statuses: seen[..at] }, full[..at], at, rows)
    }
  }

  if count == 0 { return }
  at = count - 1
  watching_all_agrees(competition, results, fan, seen, watcher, full, rows, at)
  if seen[at] is not (:protected | :held) {
    same_row(competition, seen, full, at, rows)
    same_status(competition, results, fan, seen, watcher, full, at)
  }
}

proof fn same_row(
  competition: Competition,
  seen: [Status],
  full: [Status],
  at: Size,
  rows: [ListedRow],
) {
  require at < seen.size, seen.size == competition.matches.size, full.size == seen.size
  require keeps_secrets(competition, seen),
    seen[at] is not (:protected | :held),
    fills_in(full[..at], seen[..at])

  spec before = View { competition, statuses: seen[..at] }
  claim agree_on_row(before, full[..at], at, rows)

  fixture = competition.matches[at]
  sides = competition.stages[fixture.stage].sides
  view.a_decided_side_stays(before, full[..at], sides[fixture.home])
  view.a_decided_side_stays(before, full[..at], sides[fixture.away])

  after = View { competition, statuses: full[..at] }
  prove every day: Int { is_day_for(before, at, day) == is_day_for(after, at, day) }
}

proof fn same_status(
  competition: Competition,
  results: DatedScores,
  fan: Fan,
  seen: [Status],
  watcher: Fan,
  full: [Status],
  at: Size,
) {
  require at < seen.size, seen.size == competition.matches.size, full.size == seen.size
  require has_right_status(competition, fan, results, seen, at),
    has_right_status(competition, watcher, results, full, at)
  require watcher.marks.get(competition.matches[at].id) == :watched
  require keeps_secrets(competition, seen),
    seen[at] is not (:protected | :held),
    fills_in(full[..at], seen[..at])
  claim seen[at] is :awaited or full[at] == seen[at]

  stage = competition.stages[competition.matches[at].stage]
  if stage.format is :tie(_) {
    view.settled_games_stay(
      View { competition, statuses: seen[..at] },
      View { competition, statuses: full[..at] },
      stage.first,
      at,
    )
  }
}

proof fn placed_alike_so_far(
  competition: Competition,
  fan: Fan,
  one: Sources,
  first: Placing,
  seen: [Status],
  other: Sources,
  second: Placing,
  other_seen: [Status],
  count: Size,
) {
  require is_screening(competition, fan, first.results, seen), count <= seen.size
  require is_screening(competition, fan, second.results, other_seen)
  require every id, score in one.by_id { first.results.get(id) == DatedScore { score } }
  require every id, score in other.by_id { second.results.get(id) == DatedScore { score } }
  require are_open_matches_placed(
    first,
    View { competition, statuses: seen },
    one.by_id,
    one.remembered,
    one.rows,
  )
  require are_open_matches_placed(
    second,
    View { competition, statuses: other_seen },
    other.by_id,
    other.remembered,
    other.rows,
  )
  require say_the_same_where_open(View { competition, statuses: seen }, one, other)
  claim seen[..count] == other_seen[..count]
  claim agree_where_open(competition, seen[..count], first.results, second.results)

  if count == 0 { return }
  at = count - 1
  placed_alike_so_far(competition, fan, one, first, seen, other, second, other_seen, at)
}
