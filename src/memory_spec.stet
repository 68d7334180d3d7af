// What a run has to do to a season's results. The claims on `updated` are in these terms.
part of memory

// A later line for a match replaces an earlier one.
spec fn latest_score(results: Results, result_lines: [ResultLine], id: Str) -> Score? {
  line = result_lines.last() else return results.get(id)
  if line.id == id {
    line.score
  } else {
    latest_score(results, result_lines[..result_lines.size - 1], id)
  }
}

spec fn is_given(result_lines: [ResultLine], id: Str) -> Bool {
  any line in result_lines { line.id == id }
}

// The id has other sides than it had, or its match has moved past its result's last day.
spec fn is_outdated(season: Season, competition: Competition, id: Str) -> Bool {
  taken_over = lineups.taken_over(season.lineups, competition)
  any fixture in competition.matches {
    fixture.id == id
      and (taken_over.has(id)
        or (season.last_days.get(id) is some(day) and fixture.kickoff.date > day))
  }
}

// Each match has its latest result, unless that was only remembered and is now outdated.
pub spec fn has_right_results(
  after: Season,
  before: Season,
  result_lines: [ResultLine],
  competition: Competition,
) -> Bool {
  every id: Text {
    if is_outdated(before, competition, id) and not is_given(result_lines, id) {
      not after.results.has(id)
    } else {
      after.results.get(id) == latest_score(before.results, result_lines, id)
    }
  }
}

// A result that's given today can be meant for any day up to today, or up to its match's own date.
spec fn is_new_last_day(day: time.Date, matches: [Match], id: Str, today: time.Date) -> Bool {
  (any fixture in matches { fixture.id == id and day == max(fixture.kickoff.date, today) })
    or (day == today and every fixture in matches { fixture.id != id })
}

// Each result has a last day, which only changes when that result is given again.
pub spec fn has_right_days(
  after: Season,
  before: Season,
  result_lines: [ResultLine],
  matches: [Match],
  today: time.Date,
) -> Bool {
  every id, _ in after.results {
    after.last_days.get(id) is some(day)
      and if is_given(result_lines, id) or not before.last_days.has(id) {
        is_new_last_day(day, matches, id, today)
      } else {
        before.last_days.get(id) == day
      }
  }
}

// A row is remembered until it's outdated, or a line for its id replaces it or takes it back. Its
// last day only changes when its match takes a row again, as those in `fresh` have.
pub spec fn has_right_rows(
  after: Season,
  before: Season,
  result_lines: [ResultLine],
  fresh: Set<Text>,
  competition: Competition,
  today: time.Date,
) -> Bool {
  every id: Text {
    if fresh.has(id) {
      after.placed_rows.has(id)
        and after.last_days.get(id) is some(day)
        and is_new_last_day(day, competition.matches, id, today)
    } else if before.placed_rows.has(id)
        and not is_outdated(before, competition, id)
        and not is_given(result_lines, id) {
      after.placed_rows.has(id)
        and if before.last_days.has(id) { after.last_days.get(id) == before.last_days.get(id) }
    } else {
      not after.placed_rows.has(id)
    }
  }
}

// No match that has a result is dated after the last day that the result could have been meant for.
pub spec fn has_no_stale_result(season: Season, matches: [Match]) -> Bool {
  every fixture in matches {
    if season.results.has(fixture.id) {
      season.last_days.get(fixture.id) is some(day) and fixture.kickoff.date <= day
    }
  }
}

// The results that the last roundup could show were given for the same days.
pub spec fn agree_on_shown_days(one: Season, other: Season) -> Bool {
  every id, _ in one.reported { one.last_days.get(id) == other.last_days.get(id) }
}
